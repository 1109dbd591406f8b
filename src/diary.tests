import ./foot_by_foot { Length, Pace, Turns, written }
import ./samples { source_of }
import ./time_of_night { dawn }

fn lines(source: Str) -> List<Text> {
  print(script.parse(source), dawn).lines().map(line => "{line}")
}

test "a word asks for the same feet whichever way it's written, even if it comes up short" {
  name = each("Ann", "Bob")
  turn = "{name}: mutter \"hi\", kick left 180, mutter \"hi\""
  expect lines(source_of(999, turn))[0].contains("for 200 ft and got 200 ft")
  expect lines(source_of(130, turn))[0].contains("for 200 ft and got 130 ft")
}

test "the greediest turn is told in full, on a late line" {
  blank = "\n".repeat(1000)
  expect lines("sleepers A and B\nblanket 1\n{blank}B: roll 100000 10000 times")[0]
    .starts_with("10.00 p.m., line 1003: B asked for 1,000,000,000 ft and got 1 ft.")
}

test "a theft is never wrapped" {
  (ann, bob) = ("A".repeat(100), "B".repeat(100))
  expect lines("sleepers {ann} and {bob}\nblanket 5\n{ann}: tuck 5\n{bob}: roll 5")[2]
    == "  {bob} took 5 ft from {ann}: a tuck."
}

test "a name that reads from right to left has its mark, as on the poster" {
  turns = each("", "אבי: roll 5\nדני: roll 5")
  for line in lines("sleepers אבי and דני\nblanket 5\n{turns}") {
    names = line.count("אבי") + line.count("דני")
    expect names > 0 and line.count("י\u{200e}") == names
  }
}

test "the diary matches a model that moves a foot at a time" (
  length: Length,
  pace: Pace,
  turns: Turns,
  earlier: Minute,
) {
  // The model is also asked on each side of the minute at which the last turn begins.
  last = max(turns.size - 1, 1) * pace
  for minute in [dawn, earlier, last - 1, last] {
    expect print(written(length, pace, turns), minute)
      == foot_by_foot.tell(length, pace, turns, minute).diary
  }
}
