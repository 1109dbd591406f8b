// Nights with `mirror`, run through the whole command. by_hand.tests has the generated ones.
import server/scenarios { CommandResult, run_command }
import ./command { with_tool }

test "a mirror asks for what the other's turn did" with scenarios {
  input = """
    sleepers Ann and Bob
    blanket 100
    Ann: roll 20 left 90, tuck 30
    Bob: mirror

    """
  stdout = """
    10.00 p.m., line 3: Ann asked for 50 ft and got 50 ft. Ann, 50 ft. Bob, 0 ft. Slack, 50 ft.
    10.10 p.m., line 4: Bob asked for 50 ft and got 50 ft. Ann, 50 ft. Bob, 50 ft. Slack, 0 ft.
    Finest hour: Ann, 50 ft at 10.00 p.m.
    Finest hour: Bob, 50 ft at 10.10 p.m.
    At dawn: Ann, 50 ft. Bob, 50 ft. Slack, 0 ft. In all, 100 ft, as at bedtime.

    """
  with_tool(() => {
    expect run_command("--diary", input) == CommandResult { stdout }
  })
}

test "a mirror copies what was asked for, and not what was got" with scenarios {
  input = """
    sleepers Ann and Bob
    blanket 100
    Ann: coil left 150
    Bob: tuck 30
    Bob: MIRROR

    """
  stdout = """
    10.00 p.m., line 3: Ann asked for 150 ft and got 100 ft. Ann, 100 ft. Bob, 0 ft. Slack, 0 ft.
    10.10 p.m., line 4: Bob asked for 30 ft and got 30 ft. Ann, 70 ft. Bob, 30 ft. Slack, 0 ft.
      Bob took 30 ft from Ann: part of a coil.
    10.20 p.m., line 5: Bob asked for 150 ft and got 70 ft. Ann, 0 ft. Bob, 100 ft. Slack, 0 ft.
      Bob took 70 ft from Ann: a coil.
    Finest hour: Ann, 100 ft at 10.00 p.m.
    Finest hour: Bob, 100 ft at 10.20 p.m.
    At dawn: Ann, 0 ft. Bob, 100 ft. Slack, 0 ft. In all, 100 ft, as at bedtime.

    """
  with_tool(() => {
    expect run_command("--diary", input) == CommandResult { stdout }
  })
}

test "a mirrored word is written by the usual rule" with scenarios {
  input = """
    sleepers Ann and Bob
    blanket 220
    Ann: kick left 40, roll 10 left 40, mutter "hi"
    Bob: kick left 100, mirror
    Ann: roll 25

    """
  stdout = """
    10.00 p.m., line 3: Ann asked for 110 ft and got 110 ft. Ann, 110 ft. Bob, 0 ft. Slack, 110 ft.
    10.10 p.m., line 4: Bob asked for 110 ft and got 110 ft. Ann, 110 ft. Bob, 110 ft. Slack, 0 ft.
    10.20 p.m., line 5: Ann asked for 25 ft and got 25 ft. Ann, 135 ft. Bob, 85 ft. Slack, 0 ft.
      Ann took 25 ft from Bob: the letter I.
    Finest hour: Ann, 135 ft at 10.20 p.m.
    Finest hour: Bob, 110 ft at 10.10 p.m.
    At dawn: Ann, 135 ft. Bob, 85 ft. Slack, 0 ft. In all, 220 ft, as at bedtime.

    """
  with_tool(() => {
    expect run_command("--diary", input) == CommandResult { stdout }
  })
}

test "in a repeat, a mirror copies the turn most recently taken" with scenarios {
  input = """
    sleepers Ann and Bob
    blanket 100
    pace 60
    Ann: roll 10
    until morning
      Bob: mirror
      Ann: tuck 25
    end

    """
  stdout = """
    10.00 p.m., line 4: Ann asked for 10 ft and got 10 ft. Ann, 10 ft. Bob, 0 ft. Slack, 90 ft.
    11.00 p.m., line 6: Bob asked for 10 ft and got 10 ft. Ann, 10 ft. Bob, 10 ft. Slack, 80 ft.
    12.00 a.m., line 7: Ann asked for 25 ft and got 25 ft. Ann, 35 ft. Bob, 10 ft. Slack, 55 ft.
    1.00 a.m., line 6: Bob asked for 25 ft and got 25 ft. Ann, 35 ft. Bob, 35 ft. Slack, 30 ft.
    Finest hour: Ann, 35 ft at 12.00 a.m.
    Finest hour: Bob, 35 ft at 1.00 a.m.
    At 1.30 a.m.: Ann, 35 ft. Bob, 35 ft. Slack, 30 ft. In all, 100 ft, as at bedtime.

    """
  with_tool(() => {
    expect run_command("--diary --at 01:30am", input) == CommandResult { stdout }
  })
}

test "a mirror in a habit can be repeated, and mirrored in its turn" with scenarios {
  input = """
    sleepers Ann and Bob
    blanket 50
    habit retort: mirror 2 times, tuck 5
    Ann: roll 10
    Bob: retort
    Ann: mirror
    Bob: snore
    Ann: mirror

    """
  stdout = """
    10.00 p.m., line 4: Ann asked for 10 ft and got 10 ft. Ann, 10 ft. Bob, 0 ft. Slack, 40 ft.
    10.10 p.m., line 5: Bob asked for 25 ft and got 25 ft. Ann, 10 ft. Bob, 25 ft. Slack, 15 ft.
    10.20 p.m., line 6: Ann asked for 25 ft and got 25 ft. Ann, 35 ft. Bob, 15 ft. Slack, 0 ft.
      Ann took 10 ft from Bob: a tuck and part of a roll.
    10.30 p.m., line 7: Bob asked for 0 ft and got 0 ft. Ann, 35 ft. Bob, 15 ft. Slack, 0 ft.
    10.40 p.m., line 8: Ann asked for 0 ft and got 0 ft. Ann, 35 ft. Bob, 15 ft. Slack, 0 ft.
    Finest hour: Ann, 35 ft at 10.20 p.m.
    Finest hour: Bob, 25 ft at 10.10 p.m.
    At dawn: Ann, 35 ft. Bob, 15 ft. Slack, 0 ft. In all, 50 ft, as at bedtime.

    """
  with_tool(() => {
    expect run_command("--diary", input) == CommandResult { stdout }
  })
}

test "a mirror with nothing to copy is announced, and so is a habit called mirror" with scenarios {
  with_tool(() => {
    for (rest, line) in [
      ("habit retort: mirror\nAnn: roll 10\nAnn: retort\nBob: roll 10\n", 5),
      ("habit Mirror: tuck 10\nAnn: roll 10\n", 3),
    ] {
      input = "sleepers Ann and Bob\nblanket 100\n{rest}"
      refused = run_command("", input)
      expect refused.exit_code == 1 and refused.stdout == ""
      expect refused.stderr.contains("on line {line}.")
      expect run_command("--diary --at 10pm", input) == refused
    }
  })
}
