#!/usr/bin/env python3
"""Checks that a script outlives its poster, however it comes in and whatever the output calls it."""
import os
import pathlib
import subprocess

SCRIPT = "sleepers Ann and Bob\nblanket 20\nAnn: roll 3\n"
WAYS_IN = [
    '"$PROGRAM" night -o {}',
    '"$PROGRAM" soft -o {}',
    '"$PROGRAM" -o {} < night',
    '"$PROGRAM" - -o {} < night',
    '"$PROGRAM" -o {} <> night',
    'cat night | "$PROGRAM" -o {}',
    'cat night | "$PROGRAM" /dev/stdin -o {}',
]

night, other = pathlib.Path("night"), pathlib.Path("other")
night.touch()
os.symlink("night", "soft")
wrong = []
for way_in in WAYS_IN:
    for out in ["night", "./night", '"$PWD/night"', "soft", "hard"]:
        night.write_text(SCRIPT)
        os.link("night", "hard")
        done = subprocess.run(way_in.format(out), shell=True, capture_output=True)
        if (done.returncode, night.read_text()) != (2, SCRIPT) or b"own script" not in done.stderr:
            wrong.append(way_in.format(out))
        os.remove("hard")

    # Any other file is replaced, even one that's nearly the script.
    for old in ["", SCRIPT[:-1], SCRIPT + "\n", SCRIPT.replace("3", "4")]:
        night.write_text(SCRIPT)
        other.write_text(old)
        subprocess.run(way_in.format("other"), shell=True, check=True)
        assert other.read_text().endswith("</svg>\n")

    # A pipe is written to, and not read.
    piped = subprocess.run(way_in.format("/dev/stdout"), shell=True, capture_output=True, timeout=60)
    assert (piped.returncode, piped.stdout.decode()) == (0, other.read_text())

assert not wrong, f"{len(wrong)} commands weren't refused: {wrong}"
