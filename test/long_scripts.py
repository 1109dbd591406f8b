#!/usr/bin/env python3
"""Checks that long scripts end in a poster or an announcement, in modest time and memory."""
import os
import subprocess
import sys

BED = "sleepers A and B\nblanket 100000\npace 1\n"
MANY = 10_000  # the most movements in a turn
LONG = 1_000_000


def lines(count, line):
    return "".join(line(at) + "\n" for at in range(count))


def check(name, script, fault=None, megabytes=200, options=()):
    """Expects a poster or a diary, or else an announcement that blames the line numbered `fault`."""
    with open("night", "w", encoding="utf-8") as night:
        night.write(script)
    with open("poster", "wb") as poster, open("announcement", "wb") as announcement:
        command = [os.environ["PROGRAM"], "night", *options]
        child = subprocess.Popen(command, stdout=poster, stderr=announcement)
    _, status, usage = os.wait4(child.pid, 0)

    with open("poster", "rb") as poster, open("announcement", "rb") as announcement:
        poster.seek(max(os.path.getsize("poster") - 7, 0))
        ending, said = poster.read(), announcement.read(200)
    code = os.waitstatus_to_exitcode(status)
    if fault is None:
        expected = b"dtime.\n" if "--diary" in options else b"</svg>\n"
        assert (code, ending, said) == (0, expected, b""), (name, code, said)
    else:
        assert (code, ending) == (1, b"") and b"on line %d." % fault in said, (name, code, said)

    # The limits are several times what's needed. They catch a cost that multiplies.
    peak = usage.ru_maxrss / (2**20 if sys.platform == "darwin" else 2**10)
    assert peak < megabytes, f"{name} took {peak:.0f} MB"
    assert usage.ru_utime < 15, f"{name} took {usage.ru_utime:.0f} s"


# The rounds of a turn without a mirror share its movements. A copy for each would take over 100 MB.
snoring = f"{BED}until morning\nA: snore {MANY} times\nend"
check("the longest turn, all night", snoring, megabytes=60, options=["--diary"])

large = f"{BED}habit a: snore {MANY} times\n"
renamed = large + lines(3000, lambda at: f"habit h{at}: a")
check("a large habit by many names", renamed + "A: h2999")
check("the same, with a mistake", renamed + "A: h2999, snore", fault=3005)

extended = lines(3000, lambda at: f"habit h{at}: a, kick left {at % 360}")
check("many large habits", f"{BED}habit a: snore {MANY - 1} times\n{extended}A: h0")

first = f"{BED}habit h0: snore\n"
deepest = first + lines(MANY - 1, lambda at: f"habit h{at + 1}: h{at}, snore")
check("the deepest habit", deepest + f"A: h{MANY - 1}")

chain = first + lines(50_000, lambda at: f"habit h{at + 1}: h{at}")
check("a long chain of names", chain + f"A: h50000 {MANY} times\n" * 48)

check("deep repeats", BED + "repeat 1\n" * 100_000 + "repeat 480\nA: snore\n" + "end\n" * 100_001)
check("too many turns", BED + "A: snore\n" * 100_000, fault=484)
check("blank lines", BED + "\n" * LONG + "end", fault=LONG + 4)
check("a long title", f'{BED}night "{"&" * LONG}"')
check("a long remark", f'{BED}A: mutter "{"z" * LONG}"', fault=4)
check("a line of commas", f"{BED}A: {',' * LONG}", fault=4)


def feud(name):
    """A name is printed at every theft, and compared with every habit's."""
    habits = lines(5000, lambda at: f"habit h{at}: roll 1")
    turns = f"until morning\nA{name}: h0\nB{name}: h0\nend"
    return f"sleepers A{name} and B{name}\nblanket 1\npace 1\n{habits}{turns}"


check("the longest names", feud("É&&" * 33))
check("names that are too long", feud("É&&" * 20_000), fault=1)

# Turns and stolen goods are written out, but a night has room for only so many of them.
tucks = f"{BED}habit a: tuck 1 {MANY} times\n" + "B: a\n" * 10 + "A: a\nB: a\n" * 235
check("the fullest night", tucks, megabytes=800)
check("its diary", tucks, megabytes=800, options=["--diary"])

# A frame performs the night again, as far as its hour.
late = tucks.removesuffix("A: a\nB: a\n") + "B: a\nA: roll 100000"
check("a late finest hour", late, megabytes=1000, options=["--finest", "--at", "5.59am"])

# A turn with a mirror is written out again in every round, but is no longer than any other.
echoes = "until morning\nB: mirror\nA: mirror\nend"
mirrored = f"{BED}A: tuck 1 {MANY} times\n{echoes}"
check("the fullest night of mirrors", mirrored, megabytes=1000, options=["--finest"])
check("its diary", mirrored, megabytes=800, options=["--diary"])
check("mirrors that double", f"{BED}A: snore\n{echoes.replace('mirror', 'mirror 2 times')}", fault=7)
check("a mirror of the most, the most times", f"{large}A: a\nB: mirror {MANY} times", fault=6)

rounds = f"A: snore\nuntil morning\nB: h{MANY - 1}\nend"
check("the deepest mirror", deepest.replace("h0: snore", "h0: mirror") + rounds, megabytes=800)
