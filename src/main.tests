// The command's options and announcements. saving.tests has the refusals of -o.
import server/scenarios { CommandResult, read_file, run_command }
import ./command { good, tug, with_tool }

// Options

test "a script gives the same poster, however it comes and goes" with scenarios {
  with_tool(() => {
    printed = run_command("good")
    expect printed.exit_code == 0 and printed.stdout.starts_with("<svg")
    expect run_command("", input: good) == printed
    expect run_command("good -o new") == CommandResult {}
    expect read_file("new") == printed.stdout
  })
}

test "--at shows an earlier time, and at six changes nothing" with scenarios {
  with_tool(() => {
    early = run_command("good --at '10:09 PM'")
    expect early.exit_code == 0 and early.stdout.contains("At 10.09 p.m.: Ann, 0 ft. Bob, 9 ft.")
    expect run_command("good --at 6am") == run_command("good")
  })
}

test "--finest frames the finest hours so far" with scenarios {
  with_tool(() => {
    (mabel, arthur) = (">Mabel, 1,200 ft at 2.30 a.m.<", ">Arthur, 330 ft at 10.00 p.m.<")
    whole = run_command("frost.night --finest")
    expect whole.exit_code == 0 and whole.stdout.contains(mabel) and whole.stdout.contains(arthur)
    expect run_command("frost.night --finest --at 6am") == whole

    early = run_command("frost.night --finest --at 2am").stdout
    expect early.contains(">Mabel, 1,000 ft at 11.30 p.m.<") and early.contains(arthur)
  })
}

test "a wrong option exits with 2, and prints no poster" with scenarios {
  with_tool(() => {
    refused = run_command("good --encore")
    expect refused.exit_code == 2 and refused.stdout == "" and refused.stderr.contains("--encore")
  })
}

test "a wrong time exits with 2 and is quoted, whatever the script" with scenarios {
  with_tool(() => {
    for time in ["6.01am", "9.59 pm", "-1am", "", "half past one", `{"noon`] {
      stderr = "blanket: --at takes a time from 10pm to 6am, such as 1.40am, and not '{time}'\n"
      for rest in ["good", "bad", "good -o old"] {
        expect run_command("--at '{time}' {rest}") == CommandResult { exit_code: 2, stderr }
      }
    }

    expect read_file("old") == "old"
  })
}

test "trouble with a file exits with 2" with scenarios {
  with_tool(() => {
    expect run_command("x")
      == CommandResult { exit_code: 2, stderr: "blanket: \"x\": no such file or folder\n" }
  })
}

// Mistakes in a script

test "a mistake is announced, and leaves the old poster up" with scenarios {
  stderr = """
    LADIES AND GENTLEMEN, PRAY SILENCE.
    It is my grave duty to announce a misfortune on line 3.

        3 | Cat: roll 3

    'Cat' is not in this bed. It holds Ann and Bob.
    There will be no dawn. Kindly leave by the foot of the bed.

    """
  with_tool(() => {
    expect run_command("bad -o old") == CommandResult { exit_code: 1, stderr }
    expect read_file("old") == "old"
  })
}

test "a mistake is announced even if it comes after the time shown" with scenarios {
  input = "{tug}Ann: juggle 3\n"
  with_tool(() => {
    refused = run_command("--diary --at 10pm", input)
    expect refused.exit_code == 1 and refused.stdout == "" and refused.stderr.contains("line 5")
    expect run_command("--at 10pm", input) == refused and run_command("", input) == refused
  })
}

test "a later round's mistake is blamed on its turn, and too many rounds on the repeat"
    with scenarios {
  (arguments, rest, line): (Str, Str, Int) = each(
    (
      "--diary --at 10pm",
      "Ann: snore 2500 times\nrepeat 2 times\n  Bob: mirror 2 times\n  Ann: mirror 2 times\nend\n",
      5,
    ),
    ("", "pace 120\nrepeat 3 times\n  Ann: roll 10\n  Bob: mirror\nend\n", 4),
  )
  with_tool(() => {
    refused = run_command(arguments, input: "sleepers Ann and Bob\nblanket 100\n{rest}")
    expect refused.exit_code == 1 and refused.stdout == ""
    expect refused.stderr.contains("on line {line}.")
  })
}

test "a turn of too many letters is told that letters count" with scenarios {
  input = """
    sleepers Ann and Bob
    blanket 100
    Ann: mutter "goodnight" 1111 times
    Bob: mutter "goodnight" 1112 times

    """
  with_tool(() => {
    refused = run_command("--diary", input)
    expect refused.exit_code == 1 and refused.stdout == "" and refused.stderr.contains("on line 4.")
    expect refused.stderr.contains("letter")
  })
}

test "a comment can't hide a turn behind a carriage return" with scenarios {
  with_tool(() => {
    for (joint, line) in [("60 # hi\r", 3), ("60\n# his reply\r", 4)] {
      refused = run_command("--diary", input: tug.replace("60\n", joint))
      expect refused.exit_code == 1 and refused.stdout == ""
      expect refused.stderr.contains("on line {line}.")
    }

    input = "{tug}# that is all\n".replace("60", "60 # hi").replace("\n", "\r\n")
    expect run_command("--diary", input) == run_command("--diary", input: tug)
  })
}

test "a comment may hold the rarer line breaks, which don't end its line" with scenarios {
  comment = "# page one\u{c}page two\u{2028}page three"
  input = "sleepers Ann and Bob\nblanket 100\n{comment}\nAnn: roll 60\n"
  stdout = """
    10.00 p.m., line 4: Ann asked for 60 ft and got 60 ft. Ann, 60 ft. Bob, 0 ft. Slack, 40 ft.
    Finest hour: Ann, 60 ft at 10.00 p.m.
    Finest hour: Bob, none.
    At dawn: Ann, 60 ft. Bob, 0 ft. Slack, 40 ft. In all, 100 ft, as at bedtime.

    """
  with_tool(() => {
    expect run_command("--diary", input) == CommandResult { stdout }
  })
}
