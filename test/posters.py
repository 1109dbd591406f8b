#!/usr/bin/env python3
"""Runs the built program on the example nights and on extreme ones, and measures each poster."""
import hashlib
import itertools
import math
import os
import pathlib
import re
import subprocess
import xml.etree.ElementTree as xml

LARGEST = """
sleepers A and B
blanket 100000
pace 1
until morning
  A: mutter "g" 10000 times
  B: tuck 1 10000 times
  B: coil left 1 10000 times
end
"""
SMALLEST = 'night "</text>]]>&"\nsleepers Zoë <b> and O\'Hara\nblanket 1\n'

# How the SHA-256 of each example's poster begins. A new option mustn't change them.
DIGESTS = {
    "fair-draw": "34373d7f68e9c8e5",
    "goodnight": "a5a87cc4a3a6ddf1",
    "heart": "a8415a5a612c6326",
    "icicle": "1161690e29acc9ec",
    "loops": "942db2538233d235",
}


def run(script, *options):
    return subprocess.run([os.environ["PROGRAM"], *options], input=script.encode(), capture_output=True)


def points(path):
    return [tuple(map(float, pair.split(","))) for pair in path.get("d")[1:].split()]


def check_blanket(stage, feet, prefix=""):
    blanket = points(stage.find(f".//*[@id='{prefix}blanket']"))
    links = list(map(math.dist, blanket, blanket[1:]))

    # Coordinates are written to a millionth of a foot.
    assert all(abs(link - 0.25) < 1.5e-6 for link in links), "the blanket is torn"
    assert abs(sum(links) - feet) < 0.5, f"{feet} feet of blanket measure {sum(links)}"

    stripes = stage.findall(f".//*[@id='{prefix}stripes']/*[@stroke]")
    assert len(stripes) == feet
    for foot, stripe in enumerate(stripes):
        assert points(stripe)[:5] == blanket[4 * foot : 4 * foot + 5], "a stripe has come off"


def check_frames(poster, feet):
    """Measures the frames, and returns the y that they or the bill reach down to."""
    right_edge, bottom = 36, 1526
    for prefix in ["left-", "right-"]:
        frame = poster.find(f"*[@id='{prefix}frame']")
        if frame is None:
            continue
        check_blanket(frame, feet, prefix)
        links = re.findall(r'(?:href="|url\()#([\w-]+)', xml.tostring(frame, encoding="unicode"))
        assert links == [f"{prefix}sky", f"{prefix}blanket"], "a frame borrows from another stage"

        # At full size, the bed reaches from (54, 290) to (946, 1059), and its canopy up to 336.
        caption, stage = frame
        x, y, scale, shift_x, shift_y = map(float, re.findall(r"-?[\d.]+", stage.get("transform")))
        assert right_edge < x + scale * (54 + shift_x), "a frame covers its neighbour"
        right_edge = x + scale * (946 + shift_x)
        assert right_edge < 964 and y + scale * (290 + shift_y) > 1526
        assert all(1544 < int(row.get("y")) < y + scale * (336 + shift_y) - 5 for row in caption)
        bottom = max(bottom, y + scale * (1059 + shift_y))
    return bottom


def check(script, *options):
    done = run(script, *options)
    assert done.returncode == 0, done.stderr
    assert run(script, *options).stdout == done.stdout, "the same script gave another poster"

    poster = xml.fromstring(done.stdout)
    ids = [element.get("id") for element in poster.findall(".//*[@id]")]
    assert len(ids) == len(set(ids))
    feet = int(re.search(r"^blanket (\d+)", script, re.M)[1])
    check_blanket(poster, feet)
    top = check_frames(poster, feet)

    # A theft that's printed off the page, or under another, hasn't been reported.
    height = int(poster.get("viewBox").split()[3])
    rows = [(int(row.get("x")), int(row.get("y"))) for row in poster.find(".//*[@id='thefts']")]
    assert rows and all(36 < x < 964 and top + 20 < y < height - 36 for x, y in rows)
    for (x, y), (next_x, next_y) in itertools.pairwise(sorted(rows)):
        assert x != next_x or next_y - y >= 13, "two rows of the small print overlap"


nights = sorted((pathlib.Path(__file__).resolve().parent.parent / "nights").glob("*.night"))
assert nights
for script in [night.read_text() for night in nights] + [SMALLEST, LARGEST]:
    check(script)
    check(script, "--finest", "--at", "10.01pm")

for night in nights:
    script = night.read_text()
    check(script, "--finest")

    # The frames leave all that's above them as it was.
    plain, framed = run(script).stdout, run(script, "--finest").stdout
    assert framed.count(b'-frame">') == 2
    assert plain[plain.index(b"</g>") : plain.index(b'<path d="M70 1522')] in framed

for night in nights:
    digest = hashlib.sha256(run(night.read_text()).stdout).hexdigest()
    assert digest.startswith(DIGESTS[night.stem]), f"the poster for {night.name} has changed"

refused = run(LARGEST.replace("100000", "100001"))
assert (refused.returncode, refused.stdout) == (1, b"") and b"on line 3." in refused.stderr
