#!/usr/bin/env python3
"""Opens posters in Chromium, and measures how large they're shown."""
import json
import os
import pathlib
import re
import shutil
import subprocess
import sys

FEUD = "sleepers A and B\nblanket 100\npace {}\nuntil morning\nA: coil left 60\nB: tuck 60\nend\n"

# Records the size of each poster's box and paper, and then that of all that can be scrolled to.
MEASURE = """<script>onload = () => {
  const root = document.documentElement;
  const boxes = [...document.querySelectorAll("img, svg, svg > rect")].map(e => e.getBoundingClientRect());
  const sizes = boxes.map(box => [box.width, box.height]);
  root.setAttribute("data-sizes", JSON.stringify([sizes, root.scrollHeight]));
}</script>"""

CHROMIUM = shutil.which("chromium")
if CHROMIUM is None:
    pathlib.Path(os.environ["SKIP_FILE"]).write_text("Chromium isn't installed")
    sys.exit()


def poster(script, *options):
    """Returns the SVG, and its height in its own units."""
    svg = subprocess.check_output([os.environ["PROGRAM"], *options], input=script, encoding="utf-8")
    return svg, int(re.search(r'viewBox="0 0 1000 (\d+)"', svg)[1])


def measure(name, text):
    page = pathlib.Path(name).resolve()
    page.write_text(text, encoding="utf-8")
    flags = ["--headless", "--no-sandbox", "--user-data-dir=profile", "--window-size=1280,900"]
    done = subprocess.run([CHROMIUM, *flags, "--dump-dom", page.as_uri()], capture_output=True, timeout=120)
    assert done.returncode == 0, done.stderr
    return json.loads(re.search(rb'data-sizes="([^"]+)"', done.stdout)[1])


def expect_width(sizes, width, height):
    for shown in sizes:
        assert abs(shown[0] - width) < 1 and abs(shown[1] - height * width / 1000) < 1, (sizes, width, height)


def check_opened(svg, height):
    (box, paper), scrolled = measure("poster.svg", svg.replace("</svg>", MEASURE + "</svg>"))
    expect_width([box, paper], 1000, height)
    assert scrolled == height


def check_in_page(svg, height, width):
    """A page may link to the poster, or hold its text."""
    pathlib.Path("linked.svg").write_text(svg, encoding="utf-8")
    style = f"<style>img, svg {{ width: {width}px }}</style>"
    (linked, box, paper), _ = measure("page.html", f'<!doctype html>{style}<img src="linked.svg">{svg}{MEASURE}')
    expect_width([linked, box, paper], width, height)


for svg, height in [poster(FEUD.format(1)), poster(FEUD.format(10), "--finest", "--at", "11pm")]:
    check_opened(svg, height)
    for width in [400, 1500]:
        check_in_page(svg, height, width)
