#!/usr/bin/env python3
"""Runs the built program on the example nights and on extreme ones, and measures each poster."""
import hashlib
import itertools
import math
import os
import pathlib
import re
import subprocess
import xml.etree.ElementTree as xml

LARGEST = """
sleepers A and B
blanket 100000
pace 1
until morning
  A: mutter "g" 10000 times
  B: tuck 1 10000 times
  B: coil left 1 10000 times
end
"""
SMALLEST = 'night "</text>]]>&"\nsleepers Zoë <b> and O\'Hara\nblanket 1\n'

# How the SHA-256 of each example's poster begins. A new option mustn't change them.
DIGESTS = {
    "fair-draw": "51384f0885a9e4bf",
    "goodnight": "329e209fce741414",
    "icicle": "e628a35391790d60",
    "loops": "0bf34f5d94d6c527",
}


def run(script):
    return subprocess.run([os.environ["PROGRAM"]], input=script.encode(), capture_output=True)


def points(path):
    return [tuple(map(float, pair.split(","))) for pair in path.get("d")[1:].split()]


def check(script):
    done = run(script)
    assert done.returncode == 0, done.stderr
    assert run(script).stdout == done.stdout, "the same script gave another poster"

    poster = xml.fromstring(done.stdout)
    feet = int(re.search(r"^blanket (\d+)", script, re.M)[1])
    blanket = points(poster.find(".//*[@id='blanket']"))
    links = list(map(math.dist, blanket, blanket[1:]))

    # Coordinates are written to a millionth of a foot.
    assert all(abs(link - 0.25) < 1.5e-6 for link in links), "the blanket is torn"
    assert abs(sum(links) - feet) < 0.5, f"{feet} feet of blanket measure {sum(links)}"

    stripes = poster.findall(".//*[@id='stripes']/*[@stroke]")
    assert len(stripes) == feet
    for foot, stripe in enumerate(stripes):
        assert points(stripe)[:5] == blanket[4 * foot : 4 * foot + 5], "a stripe has come off"

    # A theft that's printed off the page, or under another, hasn't been reported.
    height = int(poster.get("viewBox").split()[3])
    rows = [(int(row.get("x")), int(row.get("y"))) for row in poster.find(".//*[@id='thefts']")]
    assert rows and all(36 < x < 964 and 1526 < y < height - 36 for x, y in rows)
    for (x, y), (next_x, next_y) in itertools.pairwise(sorted(rows)):
        assert x != next_x or next_y - y >= 13, "two rows of the small print overlap"


nights = sorted((pathlib.Path(__file__).resolve().parent.parent / "nights").glob("*.night"))
assert nights
for script in [night.read_text() for night in nights] + [SMALLEST, LARGEST]:
    check(script)

for night in nights:
    digest = hashlib.sha256(run(night.read_text()).stdout).hexdigest()
    assert digest.startswith(DIGESTS[night.stem]), f"the poster for {night.name} has changed"

refused = run(LARGEST.replace("100000", "100001"))
assert (refused.returncode, refused.stdout) == (1, b"") and b"on line 3." in refused.stderr
