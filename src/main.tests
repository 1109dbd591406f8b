import server/scenarios { CommandResult, read_file, run_command, write_file }

const good = "sleepers Ann and Bob\nblanket 20\nBob: tuck 9\nAnn: coil left 20\n"
const bad = "sleepers Ann and Bob\nblanket 20\nCat: roll 3\n"
const tug = "sleepers Ann and Bob\nblanket 100\nAnn: roll 60\nBob: roll 50\n"
const frost = """
  # Mabel takes it all.
  sleepers Mabel and Arthur
  blanket 1200
  pace 90
  habit petal: tuck 50, kick left 60

  Arthur: roll 30, petal 6 times
  until morning
    Mabel: coil left 1000
    Arthur: snore
  end

  """

fn with_tool(scene: fn()) {
  scenarios.run(
    main,
    autostart: false,
    files: [("good", good), ("bad", bad), ("old", "old"), ("frost.night", frost)],
    scene,
  )
}

test "a script gives the same poster, however it comes and goes" with scenarios {
  with_tool(() => {
    printed = run_command("good")
    expect printed.exit_code == 0 and printed.stdout.starts_with("<svg")
    expect run_command("", input: good) == printed
    expect run_command("good -o new") == CommandResult {}
    expect read_file("new") == printed.stdout
  })
}

test "a mistake is announced, and leaves the old poster up" with scenarios {
  stderr = """
    LADIES AND GENTLEMEN, PRAY SILENCE.
    It is my grave duty to announce a misfortune on line 3.

        3 | Cat: roll 3

    'Cat' is not in this bed. It holds Ann and Bob.
    There will be no dawn. Kindly leave by the foot of the bed.

    """
  with_tool(() => {
    expect run_command("bad -o old") == CommandResult { exit_code: 1, stderr }
    expect read_file("old") == "old"
  })
}

test "a wrong option exits with 2, and prints no poster" with scenarios {
  with_tool(() => {
    refused = run_command("good --encore")
    expect refused.exit_code == 2 and refused.stdout == "" and refused.stderr.contains("--encore")
  })
}

test "trouble with a file exits with 2, and harms no script" with scenarios {
  with_tool(() => {
    expect run_command("x")
      == CommandResult { exit_code: 2, stderr: "blanket: \"x\": no such file or folder\n" }
    expect run_command("good -o good").exit_code == 2
    expect read_file("good") == good
  })
}

test "a wrong option or a missing script leaves every file as it was" with scenarios {
  arguments = each("good --encore", "good --at noon", "nowhere")
  with_tool(() => {
    for name in ["old", "new"] { expect run_command("-o {name} {arguments}").exit_code == 2 }
    expect read_file("old") == "old" and read_file("new") is none
  })
}

test "a script on standard input isn't replaced by its poster" with scenarios {
  with_tool(() => {
    expect run_command("-o good", input: good).exit_code == 2
    expect read_file("good") == good
  })
}

test "--at shows an earlier time, and at six changes nothing" with scenarios {
  with_tool(() => {
    early = run_command("good --at '10:09 PM'")
    expect early.exit_code == 0 and early.stdout.contains("At 10.09 p.m.: Ann, 0 ft. Bob, 9 ft.")
    expect run_command("good --at 6am") == run_command("good")
  })
}

test "a wrong time exits with 2 and is quoted, whatever the script" with scenarios {
  with_tool(() => {
    for time in ["6.01am", "9.59 pm", "-1am", "", "half past one"] {
      stderr = "blanket: --at takes a time from 10pm to 6am, such as 1.40am, and not '{time}'\n"
      for rest in ["good", "bad", "good -o old"] {
        expect run_command("--at '{time}' {rest}") == CommandResult { exit_code: 2, stderr }
      }
    }

    expect read_file("old") == "old"
  })
}

test "the diary has each turn, its theft and the finest hours" with scenarios {
  stdout = """
    10.00 p.m., line 3: Ann asked for 60 ft and got 60 ft. Ann, 60 ft. Bob, 0 ft. Slack, 40 ft.
    10.10 p.m., line 4: Bob asked for 50 ft and got 50 ft. Ann, 50 ft. Bob, 50 ft. Slack, 0 ft.
      Bob took 10 ft from Ann: part of a roll.
    Finest hour: Ann, 60 ft at 10.00 p.m.
    Finest hour: Bob, 50 ft at 10.10 p.m.
    At dawn: Ann, 50 ft. Bob, 50 ft. Slack, 0 ft. In all, 100 ft, as at bedtime.

    """
  with_tool(() => {
    expect run_command("--diary", input: tug) == CommandResult { stdout }
  })
}

test "at six the diary has the whole night, snores and all" with scenarios {
  stdout = """
    10.00 p.m., line 7: Arthur asked for 330 ft and got 330 ft. Mabel, 0 ft. Arthur, 330 ft. Slack, 870 ft.
    11.30 p.m., line 9: Mabel asked for 1,000 ft and got 1,000 ft. Mabel, 1,000 ft. Arthur, 200 ft. Slack, 0 ft.
      Mabel took 130 ft from Arthur: 2 tucks and part of a tuck.
    1.00 a.m., line 10: Arthur asked for 0 ft and got 0 ft. Mabel, 1,000 ft. Arthur, 200 ft. Slack, 0 ft.
    2.30 a.m., line 9: Mabel asked for 1,000 ft and got 200 ft. Mabel, 1,200 ft. Arthur, 0 ft. Slack, 0 ft.
      Mabel took 200 ft from Arthur: 4 tucks and a roll.
    4.00 a.m., line 10: Arthur asked for 0 ft and got 0 ft. Mabel, 1,200 ft. Arthur, 0 ft. Slack, 0 ft.
    5.30 a.m., line 9: Mabel asked for 1,000 ft and got 0 ft. Mabel, 1,200 ft. Arthur, 0 ft. Slack, 0 ft.
    Finest hour: Mabel, 1,200 ft at 2.30 a.m.
    Finest hour: Arthur, 330 ft at 10.00 p.m.
    At dawn: Mabel, 1,200 ft. Arthur, 0 ft. Slack, 0 ft. In all, 1,200 ft, as at bedtime.

    """
  with_tool(() => {
    expect run_command("--diary --at 6am", input: frost) == CommandResult { stdout }
    expect run_command("frost.night --diary --finest --at 6am") == CommandResult { stdout }
  })
}

test "the diary stops short of a turn that hasn't begun" with scenarios {
  stdout = """
    10.00 p.m., line 7: Arthur asked for 330 ft and got 330 ft. Mabel, 0 ft. Arthur, 330 ft. Slack, 870 ft.
    11.30 p.m., line 9: Mabel asked for 1,000 ft and got 1,000 ft. Mabel, 1,000 ft. Arthur, 200 ft. Slack, 0 ft.
      Mabel took 130 ft from Arthur: 2 tucks and part of a tuck.
    1.00 a.m., line 10: Arthur asked for 0 ft and got 0 ft. Mabel, 1,000 ft. Arthur, 200 ft. Slack, 0 ft.
    Finest hour: Mabel, 1,000 ft at 11.30 p.m.
    Finest hour: Arthur, 330 ft at 10.00 p.m.
    At 2.29 a.m.: Mabel, 1,000 ft. Arthur, 200 ft. Slack, 0 ft. In all, 1,200 ft, as at bedtime.

    """
  with_tool(() => {
    expect run_command("--diary --at '2:29 A.M.'", input: frost) == CommandResult { stdout }
  })
}

test "at bedtime the first turn counts" with scenarios {
  stdout = """
    10.00 p.m., line 3: Ann asked for 60 ft and got 60 ft. Ann, 60 ft. Bob, 0 ft. Slack, 40 ft.
    Finest hour: Ann, 60 ft at 10.00 p.m.
    Finest hour: Bob, none.
    At 10.00 p.m.: Ann, 60 ft. Bob, 0 ft. Slack, 40 ft. In all, 100 ft, as at bedtime.

    """
  with_tool(() => {
    expect run_command("--at 10.00pm --diary", input: tug) == CommandResult { stdout }
  })
}

test "the diary spells names as they were introduced, and counts letters" with scenarios {
  input = """
    sleepers Salt & Pepper and Otto
    blanket 110
    pace 60
    otto: mutter "hi"
    repeat 2 times
    Salt & Pepper: tuck 40
    Otto: roll 30
    end

    """
  stdout = """
    10.00 p.m., line 4: Otto asked for 100 ft and got 100 ft. Salt & Pepper, 0 ft. Otto, 100 ft. Slack, 10 ft.
    11.00 p.m., line 6: Salt & Pepper asked for 40 ft and got 40 ft. Salt & Pepper, 40 ft. Otto, 70 ft. Slack, 0 ft.
      Salt & Pepper took 30 ft from Otto: the letter I and part of the letter H.
    12.00 a.m., line 7: Otto asked for 30 ft and got 30 ft. Salt & Pepper, 10 ft. Otto, 100 ft. Slack, 0 ft.
      Otto took 30 ft from Salt & Pepper: part of a tuck.
    Finest hour: Salt & Pepper, 40 ft at 11.00 p.m.
    Finest hour: Otto, 100 ft at 10.00 p.m.
    At 12.00 a.m.: Salt & Pepper, 10 ft. Otto, 100 ft. Slack, 0 ft. In all, 110 ft, as at bedtime.

    """
  with_tool(() => {
    expect run_command("--diary --at 12am", input: input) == CommandResult { stdout }
  })
}

test "a night of no turns has a diary" with scenarios {
  input = "sleepers Ann and Bob\nblanket 10\n"
  stdout = """
    Finest hour: Ann, none.
    Finest hour: Bob, none.
    At dawn: Ann, 0 ft. Bob, 0 ft. Slack, 10 ft. In all, 10 ft, as at bedtime.

    """
  with_tool(() => {
    expect run_command("--diary", input: input) == CommandResult { stdout }
  })
}

test "a mistake is announced even if it comes after the time shown" with scenarios {
  input = "{tug}Ann: juggle 3\n"
  with_tool(() => {
    refused = run_command("--diary --at 10pm", input)
    expect refused.exit_code == 1 and refused.stdout == "" and refused.stderr.contains("line 5")
    expect run_command("--at 10pm", input) == refused and run_command("", input) == refused
  })
}

test "a diary is saved as a poster is, and never over its script" with scenarios {
  with_tool(() => {
    expect run_command("good --diary -o old") == CommandResult {}
    expect read_file("old") == run_command("good --diary").stdout

    stderr = "blanket: the diary would be pasted over its own script\n"
    expect run_command("good --diary -o good") == CommandResult { exit_code: 2, stderr }
    expect run_command("--diary -o good", input: good) == CommandResult { exit_code: 2, stderr }
    expect read_file("good") == good
  })
}

test "--finest frames the finest hours so far" with scenarios {
  with_tool(() => {
    (mabel, arthur) = (">Mabel, 1,200 ft at 2.30 a.m.<", ">Arthur, 330 ft at 10.00 p.m.<")
    whole = run_command("frost.night --finest")
    expect whole.exit_code == 0 and whole.stdout.contains(mabel) and whole.stdout.contains(arthur)
    expect run_command("frost.night --finest --at 6am") == whole

    early = run_command("frost.night --finest --at 2am").stdout
    expect early.contains(">Mabel, 1,000 ft at 11.30 p.m.<") and early.contains(arthur)
  })
}

test "a mirror asks for what the other's turn did" with scenarios {
  input = """
    sleepers Ann and Bob
    blanket 100
    Ann: roll 20 left 90, tuck 30
    Bob: mirror

    """
  stdout = """
    10.00 p.m., line 3: Ann asked for 50 ft and got 50 ft. Ann, 50 ft. Bob, 0 ft. Slack, 50 ft.
    10.10 p.m., line 4: Bob asked for 50 ft and got 50 ft. Ann, 50 ft. Bob, 50 ft. Slack, 0 ft.
    Finest hour: Ann, 50 ft at 10.00 p.m.
    Finest hour: Bob, 50 ft at 10.10 p.m.
    At dawn: Ann, 50 ft. Bob, 50 ft. Slack, 0 ft. In all, 100 ft, as at bedtime.

    """
  with_tool(() => {
    expect run_command("--diary", input) == CommandResult { stdout }
  })
}

test "a mirror copies what was asked for, and not what was got" with scenarios {
  input = """
    sleepers Ann and Bob
    blanket 100
    Ann: coil left 150
    Bob: tuck 30
    Bob: MIRROR

    """
  stdout = """
    10.00 p.m., line 3: Ann asked for 150 ft and got 100 ft. Ann, 100 ft. Bob, 0 ft. Slack, 0 ft.
    10.10 p.m., line 4: Bob asked for 30 ft and got 30 ft. Ann, 70 ft. Bob, 30 ft. Slack, 0 ft.
      Bob took 30 ft from Ann: part of a coil.
    10.20 p.m., line 5: Bob asked for 150 ft and got 70 ft. Ann, 0 ft. Bob, 100 ft. Slack, 0 ft.
      Bob took 70 ft from Ann: a coil.
    Finest hour: Ann, 100 ft at 10.00 p.m.
    Finest hour: Bob, 100 ft at 10.20 p.m.
    At dawn: Ann, 0 ft. Bob, 100 ft. Slack, 0 ft. In all, 100 ft, as at bedtime.

    """
  with_tool(() => {
    expect run_command("--diary", input) == CommandResult { stdout }
  })
}

test "a mirrored word is written by the usual rule" with scenarios {
  input = """
    sleepers Ann and Bob
    blanket 220
    Ann: kick left 40, roll 10 left 40, mutter "hi"
    Bob: kick left 100, mirror
    Ann: roll 25

    """
  stdout = """
    10.00 p.m., line 3: Ann asked for 110 ft and got 110 ft. Ann, 110 ft. Bob, 0 ft. Slack, 110 ft.
    10.10 p.m., line 4: Bob asked for 110 ft and got 110 ft. Ann, 110 ft. Bob, 110 ft. Slack, 0 ft.
    10.20 p.m., line 5: Ann asked for 25 ft and got 25 ft. Ann, 135 ft. Bob, 85 ft. Slack, 0 ft.
      Ann took 25 ft from Bob: the letter I.
    Finest hour: Ann, 135 ft at 10.20 p.m.
    Finest hour: Bob, 110 ft at 10.10 p.m.
    At dawn: Ann, 135 ft. Bob, 85 ft. Slack, 0 ft. In all, 220 ft, as at bedtime.

    """
  with_tool(() => {
    expect run_command("--diary", input) == CommandResult { stdout }
  })
}

test "in a repeat, a mirror copies the turn most recently taken" with scenarios {
  input = """
    sleepers Ann and Bob
    blanket 100
    pace 60
    Ann: roll 10
    until morning
      Bob: mirror
      Ann: tuck 25
    end

    """
  stdout = """
    10.00 p.m., line 4: Ann asked for 10 ft and got 10 ft. Ann, 10 ft. Bob, 0 ft. Slack, 90 ft.
    11.00 p.m., line 6: Bob asked for 10 ft and got 10 ft. Ann, 10 ft. Bob, 10 ft. Slack, 80 ft.
    12.00 a.m., line 7: Ann asked for 25 ft and got 25 ft. Ann, 35 ft. Bob, 10 ft. Slack, 55 ft.
    1.00 a.m., line 6: Bob asked for 25 ft and got 25 ft. Ann, 35 ft. Bob, 35 ft. Slack, 30 ft.
    Finest hour: Ann, 35 ft at 12.00 a.m.
    Finest hour: Bob, 35 ft at 1.00 a.m.
    At 1.30 a.m.: Ann, 35 ft. Bob, 35 ft. Slack, 30 ft. In all, 100 ft, as at bedtime.

    """
  with_tool(() => {
    expect run_command("--diary --at 01:30am", input) == CommandResult { stdout }
  })
}

test "a mirror in a habit can be repeated, and mirrored in its turn" with scenarios {
  input = """
    sleepers Ann and Bob
    blanket 50
    habit retort: mirror 2 times, tuck 5
    Ann: roll 10
    Bob: retort
    Ann: mirror
    Bob: snore
    Ann: mirror

    """
  stdout = """
    10.00 p.m., line 4: Ann asked for 10 ft and got 10 ft. Ann, 10 ft. Bob, 0 ft. Slack, 40 ft.
    10.10 p.m., line 5: Bob asked for 25 ft and got 25 ft. Ann, 10 ft. Bob, 25 ft. Slack, 15 ft.
    10.20 p.m., line 6: Ann asked for 25 ft and got 25 ft. Ann, 35 ft. Bob, 15 ft. Slack, 0 ft.
      Ann took 10 ft from Bob: a tuck and part of a roll.
    10.30 p.m., line 7: Bob asked for 0 ft and got 0 ft. Ann, 35 ft. Bob, 15 ft. Slack, 0 ft.
    10.40 p.m., line 8: Ann asked for 0 ft and got 0 ft. Ann, 35 ft. Bob, 15 ft. Slack, 0 ft.
    Finest hour: Ann, 35 ft at 10.20 p.m.
    Finest hour: Bob, 25 ft at 10.10 p.m.
    At dawn: Ann, 35 ft. Bob, 15 ft. Slack, 0 ft. In all, 50 ft, as at bedtime.

    """
  with_tool(() => {
    expect run_command("--diary", input) == CommandResult { stdout }
  })
}

test "a mirror with nothing to copy is announced, and so is a habit called mirror" with scenarios {
  with_tool(() => {
    for (rest, line) in [
      ("habit retort: mirror\nAnn: roll 10\nAnn: retort\nBob: roll 10\n", 5),
      ("habit Mirror: tuck 10\nAnn: roll 10\n", 3),
    ] {
      input = "sleepers Ann and Bob\nblanket 100\n{rest}"
      refused = run_command("", input)
      expect refused.exit_code == 1 and refused.stdout == ""
      expect refused.stderr.contains("on line {line}.")
      expect run_command("--diary --at 10pm", input) == refused
    }
  })
}

test "-o doesn't replace another script, or one that a pipe has cut short" with scenarios {
  with_tool(() => {
    write_file("first.night", tug)
    write_file("second.night", good)
    stderr =
      "blanket: -o won't write 'first.night', since a name that ends in .night is a script's\n"
    refused = CommandResult { exit_code: 2, stderr }
    expect run_command("-o first.night second.night") == refused
    expect run_command("-o first.night", input: tug.trim_suffix("Bob: roll 50\n")) == refused
    expect read_file("first.night") == tug
    expect run_command("first.night --diary") == run_command("--diary", input: tug)
  })
}

table Stem | text: Str {
  bare     | ""
  plain    | "Draft"
  dotted   | "./dawn.svg"
  accented | "Zoë at sea"
}

table Asking | arguments: Str {
  piped      | ""
  named      | "good --finest"
  diary      | "good --diary --at 11pm"
  mistaken   | "bad --diary"
  missing    | "nowhere"
}

test "a name that ends in .night is never written, whatever else is asked" (
  stem: Stem,
  capitals: [Bool; 5],
  exists: Bool,
  asking: Asking,
) with scenarios {
  var name = "{stem.text}."
  for at, is_capital in capitals {
    name.push(if is_capital { "NIGHT"[at] } else { "night"[at] })
  }

  with_tool(() => {
    if exists { write_file(name.trim_prefix("./"), tug) }
    before = read_file(name.trim_prefix("./"))
    refused = run_command("{asking.arguments} -o '{name}'", input: good)
    expect refused.exit_code == 2 and refused.stdout == "" and refused.stderr.contains(name)
    expect read_file(name.trim_prefix("./")) == before
  })
}

test "a script's name is refused before a mistake in the script is" with scenarios {
  with_tool(() => {
    input = "sleepers Ann and Bob\nblanket 100\nAnn: juggle 3\n"
    refused = run_command("--diary -o Draft.NIGHT", input)
    expect refused.exit_code == 2
      and refused.stdout == ""
      and refused.stderr.contains("Draft.NIGHT")
  })
}

test "a file by any other name is replaced" with scenarios {
  with_tool(() => {
    for name in ["first.night.svg", "goodnight", "first.nights"] {
      write_file(name, "an older poster\n")
      expect run_command("-o {name}", input: good) == CommandResult {}
      expect read_file(name) == run_command("good").stdout
    }
  })
}

test "a comment can't hide a turn behind a carriage return" with scenarios {
  with_tool(() => {
    for (joint, line) in [("60 # hi\r", 3), ("60\n# his reply\r", 4)] {
      refused = run_command("--diary", input: tug.replace("60\n", joint))
      expect refused.exit_code == 1 and refused.stdout == ""
      expect refused.stderr.contains("on line {line}.")
    }

    input = "{tug}# that is all\n".replace("60", "60 # hi").replace("\n", "\r\n")
    expect run_command("--diary", input) == run_command("--diary", input: tug)
  })
}

test "a turn of too many letters is told that letters count" with scenarios {
  input = """
    sleepers Ann and Bob
    blanket 100
    Ann: mutter "goodnight" 1111 times
    Bob: mutter "goodnight" 1112 times

    """
  with_tool(() => {
    refused = run_command("--diary", input)
    expect refused.exit_code == 1 and refused.stdout == "" and refused.stderr.contains("on line 4.")
    expect refused.stderr.contains("letter")
  })
}

test "the diary follows nested repeats, at the last pace that was set" with scenarios {
  input = """
    sleepers Ann and Bob
    blanket 40
    pace 5
    pace 60
    repeat 2 times
      Ann: tuck 10
      repeat 2 times
        Bob: mirror, roll 1
      end
    end

    """
  stdout = """
    10.00 p.m., line 6: Ann asked for 10 ft and got 10 ft. Ann, 10 ft. Bob, 0 ft. Slack, 30 ft.
    11.00 p.m., line 8: Bob asked for 11 ft and got 11 ft. Ann, 10 ft. Bob, 11 ft. Slack, 19 ft.
    12.00 a.m., line 8: Bob asked for 11 ft and got 11 ft. Ann, 10 ft. Bob, 22 ft. Slack, 8 ft.
    1.00 a.m., line 6: Ann asked for 10 ft and got 10 ft. Ann, 20 ft. Bob, 20 ft. Slack, 0 ft.
      Ann took 2 ft from Bob: a roll and part of a tuck.
    2.00 a.m., line 8: Bob asked for 11 ft and got 11 ft. Ann, 9 ft. Bob, 31 ft. Slack, 0 ft.
      Bob took 11 ft from Ann: a tuck and part of a tuck.
    3.00 a.m., line 8: Bob asked for 11 ft and got 9 ft. Ann, 0 ft. Bob, 40 ft. Slack, 0 ft.
      Bob took 9 ft from Ann: a tuck.
    Finest hour: Ann, 20 ft at 1.00 a.m.
    Finest hour: Bob, 40 ft at 3.00 a.m.
    At dawn: Ann, 0 ft. Bob, 40 ft. Slack, 0 ft. In all, 40 ft, as at bedtime.

    """
  with_tool(() => {
    expect run_command("--diary", input) == CommandResult { stdout }
  })
}

test "the diary names stolen letters, and calls a space a pause" with scenarios {
  input = "sleepers Ann and Bob\nblanket 137\nAnn: mutter \"hi i\"\nBob: roll 120\n"
  stdout = """
    10.00 p.m., line 3: Ann asked for 137 ft and got 137 ft. Ann, 137 ft. Bob, 0 ft. Slack, 0 ft.
    10.10 p.m., line 4: Bob asked for 120 ft and got 120 ft. Ann, 17 ft. Bob, 120 ft. Slack, 0 ft.
      Bob took 120 ft from Ann: the letters H and I, a pause and part of the letter I.
    Finest hour: Ann, 137 ft at 10.00 p.m.
    Finest hour: Bob, 120 ft at 10.10 p.m.
    At dawn: Ann, 17 ft. Bob, 120 ft. Slack, 0 ft. In all, 137 ft, as at bedtime.

    """
  with_tool(() => {
    expect run_command("--diary", input) == CommandResult { stdout }
  })
}

test "the diary counts 13 letters, and marks a name that reads from right to left" with scenarios {
  name = "אבי"
  marked = "{name}\u{200e}"
  input = "sleepers {name} and Bob\nblanket 325\nBob: mutter \"i\" 13 times\n{name}: roll 400\n"
  stdout = """
    10.00 p.m., line 3: Bob asked for 325 ft and got 325 ft. {marked}, 0 ft. Bob, 325 ft. Slack, 0 ft.
    10.10 p.m., line 4: {marked} asked for 400 ft and got 325 ft. {marked}, 325 ft. Bob, 0 ft. Slack, 0 ft.
      {marked} took 325 ft from Bob: 13 letters.
    Finest hour: {marked}, 325 ft at 10.10 p.m.
    Finest hour: Bob, 325 ft at 10.00 p.m.
    At dawn: {marked}, 325 ft. Bob, 0 ft. Slack, 0 ft. In all, 325 ft, as at bedtime.

    """
  with_tool(() => {
    expect run_command("--diary", input) == CommandResult { stdout }
  })
}

test "a comment may hold the rarer line breaks, which don't end its line" with scenarios {
  comment = "# page one\u{c}page two\u{2028}page three"
  input = "sleepers Ann and Bob\nblanket 100\n{comment}\nAnn: roll 60\n"
  stdout = """
    10.00 p.m., line 4: Ann asked for 60 ft and got 60 ft. Ann, 60 ft. Bob, 0 ft. Slack, 40 ft.
    Finest hour: Ann, 60 ft at 10.00 p.m.
    Finest hour: Bob, none.
    At dawn: Ann, 60 ft. Bob, 0 ft. Slack, 40 ft. In all, 100 ft, as at bedtime.

    """
  with_tool(() => {
    expect run_command("--diary", input) == CommandResult { stdout }
  })
}

test "a later round's mistake is blamed on its turn, and too many rounds on the repeat"
    with scenarios {
  (arguments, rest, line): (Str, Str, Int) = each(
    (
      "--diary --at 10pm",
      "Ann: snore 2500 times\nrepeat 2 times\n  Bob: mirror 2 times\n  Ann: mirror 2 times\nend\n",
      5,
    ),
    ("", "pace 120\nrepeat 3 times\n  Ann: roll 10\n  Bob: mirror\nend\n", 4),
  )
  with_tool(() => {
    refused = run_command(arguments, input: "sleepers Ann and Bob\nblanket 100\n{rest}")
    expect refused.exit_code == 1 and refused.stdout == ""
    expect refused.stderr.contains("on line {line}.")
  })
}

test "an exact copy of the script isn't replaced by its poster" with scenarios {
  with_tool(() => {
    for name in ["draft.txt", "copy.txt"] { write_file(name, tug) }
    stderr = "blanket: the poster would be pasted over its own script\n"
    expect run_command("draft.txt -o copy.txt") == CommandResult { exit_code: 2, stderr }
    expect read_file("copy.txt") == tug
  })
}

test "a script's name is refused before a wrong time is" with scenarios {
  stderr = "blanket: -o won't write 'dawn.night', since a name that ends in .night is a script's\n"
  with_tool(() => {
    expect run_command("--at noon -o dawn.night", input: tug)
      == CommandResult { exit_code: 2, stderr }
  })
}
