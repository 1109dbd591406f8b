import server/scenarios { CommandResult, run_command }
import ./command { frost, tug, with_tool }
import ./foot_by_foot { ModelLength, ModelPace, ModelTurns, model_script }
import ./samples { source_of }
import ./time_of_night { dawn }

// Whole diaries, from the command

test "the diary has each turn, its theft and the finest hours" with scenarios {
  stdout = """
    10.00 p.m., line 3: Ann asked for 60 ft and got 60 ft. Ann, 60 ft. Bob, 0 ft. Slack, 40 ft.
    10.10 p.m., line 4: Bob asked for 50 ft and got 50 ft. Ann, 50 ft. Bob, 50 ft. Slack, 0 ft.
      Bob took 10 ft from Ann: part of a roll.
    Finest hour: Ann, 60 ft at 10.00 p.m.
    Finest hour: Bob, 50 ft at 10.10 p.m.
    At dawn: Ann, 50 ft. Bob, 50 ft. Slack, 0 ft. In all, 100 ft, as at bedtime.

    """
  with_tool(() => {
    expect run_command("--diary", input: tug) == CommandResult { stdout }
  })
}

test "at six the diary has the whole night, snores and all" with scenarios {
  stdout = """
    10.00 p.m., line 7: Arthur asked for 330 ft and got 330 ft. Mabel, 0 ft. Arthur, 330 ft. Slack, 870 ft.
    11.30 p.m., line 9: Mabel asked for 1,000 ft and got 1,000 ft. Mabel, 1,000 ft. Arthur, 200 ft. Slack, 0 ft.
      Mabel took 130 ft from Arthur: 2 tucks and part of a tuck.
    1.00 a.m., line 10: Arthur asked for 0 ft and got 0 ft. Mabel, 1,000 ft. Arthur, 200 ft. Slack, 0 ft.
    2.30 a.m., line 9: Mabel asked for 1,000 ft and got 200 ft. Mabel, 1,200 ft. Arthur, 0 ft. Slack, 0 ft.
      Mabel took 200 ft from Arthur: 4 tucks and a roll.
    4.00 a.m., line 10: Arthur asked for 0 ft and got 0 ft. Mabel, 1,200 ft. Arthur, 0 ft. Slack, 0 ft.
    5.30 a.m., line 9: Mabel asked for 1,000 ft and got 0 ft. Mabel, 1,200 ft. Arthur, 0 ft. Slack, 0 ft.
    Finest hour: Mabel, 1,200 ft at 2.30 a.m.
    Finest hour: Arthur, 330 ft at 10.00 p.m.
    At dawn: Mabel, 1,200 ft. Arthur, 0 ft. Slack, 0 ft. In all, 1,200 ft, as at bedtime.

    """
  with_tool(() => {
    expect run_command("--diary --at 6am", input: frost) == CommandResult { stdout }
    expect run_command("frost.night --diary --finest --at 6am") == CommandResult { stdout }
  })
}

test "the diary stops short of a turn that hasn't begun" with scenarios {
  stdout = """
    10.00 p.m., line 7: Arthur asked for 330 ft and got 330 ft. Mabel, 0 ft. Arthur, 330 ft. Slack, 870 ft.
    11.30 p.m., line 9: Mabel asked for 1,000 ft and got 1,000 ft. Mabel, 1,000 ft. Arthur, 200 ft. Slack, 0 ft.
      Mabel took 130 ft from Arthur: 2 tucks and part of a tuck.
    1.00 a.m., line 10: Arthur asked for 0 ft and got 0 ft. Mabel, 1,000 ft. Arthur, 200 ft. Slack, 0 ft.
    Finest hour: Mabel, 1,000 ft at 11.30 p.m.
    Finest hour: Arthur, 330 ft at 10.00 p.m.
    At 2.29 a.m.: Mabel, 1,000 ft. Arthur, 200 ft. Slack, 0 ft. In all, 1,200 ft, as at bedtime.

    """
  with_tool(() => {
    expect run_command("--diary --at '2:29 A.M.'", input: frost) == CommandResult { stdout }
  })
}

test "at bedtime the first turn counts" with scenarios {
  stdout = """
    10.00 p.m., line 3: Ann asked for 60 ft and got 60 ft. Ann, 60 ft. Bob, 0 ft. Slack, 40 ft.
    Finest hour: Ann, 60 ft at 10.00 p.m.
    Finest hour: Bob, none.
    At 10.00 p.m.: Ann, 60 ft. Bob, 0 ft. Slack, 40 ft. In all, 100 ft, as at bedtime.

    """
  with_tool(() => {
    expect run_command("--at 10.00pm --diary", input: tug) == CommandResult { stdout }
  })
}

test "a night of no turns has a diary" with scenarios {
  input = "sleepers Ann and Bob\nblanket 10\n"
  stdout = """
    Finest hour: Ann, none.
    Finest hour: Bob, none.
    At dawn: Ann, 0 ft. Bob, 0 ft. Slack, 10 ft. In all, 10 ft, as at bedtime.

    """
  with_tool(() => {
    expect run_command("--diary", input: input) == CommandResult { stdout }
  })
}

test "the diary follows nested repeats, at the last pace that was set" with scenarios {
  input = """
    sleepers Ann and Bob
    blanket 40
    pace 5
    pace 60
    repeat 2 times
      Ann: tuck 10
      repeat 2 times
        Bob: mirror, roll 1
      end
    end

    """
  stdout = """
    10.00 p.m., line 6: Ann asked for 10 ft and got 10 ft. Ann, 10 ft. Bob, 0 ft. Slack, 30 ft.
    11.00 p.m., line 8: Bob asked for 11 ft and got 11 ft. Ann, 10 ft. Bob, 11 ft. Slack, 19 ft.
    12.00 a.m., line 8: Bob asked for 11 ft and got 11 ft. Ann, 10 ft. Bob, 22 ft. Slack, 8 ft.
    1.00 a.m., line 6: Ann asked for 10 ft and got 10 ft. Ann, 20 ft. Bob, 20 ft. Slack, 0 ft.
      Ann took 2 ft from Bob: a roll and part of a tuck.
    2.00 a.m., line 8: Bob asked for 11 ft and got 11 ft. Ann, 9 ft. Bob, 31 ft. Slack, 0 ft.
      Bob took 11 ft from Ann: a tuck and part of a tuck.
    3.00 a.m., line 8: Bob asked for 11 ft and got 9 ft. Ann, 0 ft. Bob, 40 ft. Slack, 0 ft.
      Bob took 9 ft from Ann: a tuck.
    Finest hour: Ann, 20 ft at 1.00 a.m.
    Finest hour: Bob, 40 ft at 3.00 a.m.
    At dawn: Ann, 0 ft. Bob, 40 ft. Slack, 0 ft. In all, 40 ft, as at bedtime.

    """
  with_tool(() => {
    expect run_command("--diary", input) == CommandResult { stdout }
  })
}

test "the diary spells names as they were introduced, and counts letters" with scenarios {
  input = """
    sleepers Salt & Pepper and Otto
    blanket 110
    pace 60
    otto: mutter "hi"
    repeat 2 times
    Salt & Pepper: tuck 40
    Otto: roll 30
    end

    """
  stdout = """
    10.00 p.m., line 4: Otto asked for 100 ft and got 100 ft. Salt & Pepper, 0 ft. Otto, 100 ft. Slack, 10 ft.
    11.00 p.m., line 6: Salt & Pepper asked for 40 ft and got 40 ft. Salt & Pepper, 40 ft. Otto, 70 ft. Slack, 0 ft.
      Salt & Pepper took 30 ft from Otto: the letter I and part of the letter H.
    12.00 a.m., line 7: Otto asked for 30 ft and got 30 ft. Salt & Pepper, 10 ft. Otto, 100 ft. Slack, 0 ft.
      Otto took 30 ft from Salt & Pepper: part of a tuck.
    Finest hour: Salt & Pepper, 40 ft at 11.00 p.m.
    Finest hour: Otto, 100 ft at 10.00 p.m.
    At 12.00 a.m.: Salt & Pepper, 10 ft. Otto, 100 ft. Slack, 0 ft. In all, 110 ft, as at bedtime.

    """
  with_tool(() => {
    expect run_command("--diary --at 12am", input: input) == CommandResult { stdout }
  })
}

test "the diary names stolen letters, and calls a space a pause" with scenarios {
  input = "sleepers Ann and Bob\nblanket 137\nAnn: mutter \"hi i\"\nBob: roll 120\n"
  stdout = """
    10.00 p.m., line 3: Ann asked for 137 ft and got 137 ft. Ann, 137 ft. Bob, 0 ft. Slack, 0 ft.
    10.10 p.m., line 4: Bob asked for 120 ft and got 120 ft. Ann, 17 ft. Bob, 120 ft. Slack, 0 ft.
      Bob took 120 ft from Ann: the letters H and I, a pause and part of the letter I.
    Finest hour: Ann, 137 ft at 10.00 p.m.
    Finest hour: Bob, 120 ft at 10.10 p.m.
    At dawn: Ann, 17 ft. Bob, 120 ft. Slack, 0 ft. In all, 137 ft, as at bedtime.

    """
  with_tool(() => {
    expect run_command("--diary", input) == CommandResult { stdout }
  })
}

test "the diary counts 13 letters, and marks a name that reads from right to left" with scenarios {
  name = "אבי"
  marked = "{name}\u{200e}"
  input = "sleepers {name} and Bob\nblanket 325\nBob: mutter \"i\" 13 times\n{name}: roll 400\n"
  stdout = """
    10.00 p.m., line 3: Bob asked for 325 ft and got 325 ft. {marked}, 0 ft. Bob, 325 ft. Slack, 0 ft.
    10.10 p.m., line 4: {marked} asked for 400 ft and got 325 ft. {marked}, 325 ft. Bob, 0 ft. Slack, 0 ft.
      {marked} took 325 ft from Bob: 13 letters.
    Finest hour: {marked}, 325 ft at 10.10 p.m.
    Finest hour: Bob, 325 ft at 10.00 p.m.
    At dawn: {marked}, 325 ft. Bob, 0 ft. Slack, 0 ft. In all, 325 ft, as at bedtime.

    """
  with_tool(() => {
    expect run_command("--diary", input) == CommandResult { stdout }
  })
}

// Single lines, and generated nights

fn lines(source: Str) -> List<Text> {
  print(script.parse(source), dawn).lines().map(line => "{line}")
}

test "a word asks for the same feet whichever way it's written, even if it comes up short" {
  name = each("Ann", "Bob")
  turn = "{name}: mutter \"hi\", kick left 180, mutter \"hi\""
  expect lines(source_of(999, turn))[0].contains("for 200 ft and got 200 ft")
  expect lines(source_of(130, turn))[0].contains("for 200 ft and got 130 ft")
}

test "the greediest turn is told in full, on a late line" {
  blank = "\n".repeat(1000)
  expect lines("sleepers A and B\nblanket 1\n{blank}B: roll 100000 10000 times")[0]
    .starts_with("10.00 p.m., line 1003: B asked for 1,000,000,000 ft and got 1 ft.")
}

test "a theft is never wrapped" {
  (ann, bob) = ("A".repeat(100), "B".repeat(100))
  expect lines("sleepers {ann} and {bob}\nblanket 5\n{ann}: tuck 5\n{bob}: roll 5")[2]
    == "  {bob} took 5 ft from {ann}: a tuck."
}

test "a name that reads from right to left has its mark, as on the poster" {
  turns = each("", "אבי: roll 5\nדני: roll 5")
  for line in lines("sleepers אבי and דני\nblanket 5\n{turns}") {
    names = line.count("אבי") + line.count("דני")
    expect names > 0 and line.count("י\u{200e}") == names
  }
}

test "the diary matches a model that moves a foot at a time" (
  length: ModelLength,
  pace: ModelPace,
  turns: ModelTurns,
  earlier: Minute,
) {
  // The model is also asked on each side of the minute at which the last turn begins.
  last = max(turns.size - 1, 1) * pace
  for minute in [dawn, earlier, last - 1, last] {
    expect print(model_script(length, pace, turns), minute)
      == foot_by_foot.tell(length, pace, turns, minute).diary
  }
}
