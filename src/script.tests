const bed = "sleepers Ann and Old Bob\nblanket 100 feet\n"

fn movements(text: Str) -> List<Movement> { parse(bed + text).turns[0].movements }

fn expect_mistake(source: [u8], line: Int, words: Str) {
  _ = parse(source) catch mistake {
    expect mistake.line == line
    expect mistake.complaint.contains(words)
    return
  }

  panic("the script was accepted")
}

test "a script gives the title, the sleepers, the blanket and the turns" {
  script = parse("night \"No. #1: Frost\"  # a comment\n\n{bed}old  BOB: snore\nAnn: snore")
  expect script.title == "No. #1: Frost" and script.length == 100
  expect script.sleepers == Sleepers { left: "Ann", right: "Old Bob" }
  expect script.turns.map(turn => turn.side) == [:right, :left]
}

test "a byte-order mark, tabs and CR LF make no difference" {
  expect parse("\u{feff}sleepers\tAnn and Old Bob\r\n\tBLANKET 100\r\n") == parse(bed)
}

test "each movement is read" {
  expect movements("Ann: roll 1 foot, roll 9 right 90 degrees")
    == [:draw(:roll(0, 1), 1), :draw(:roll(-90, 9), 9)]
  expect movements("Ann: coil left 30, tuck 8, kick left 45, snore")
    == [:draw(:coil(:left), 30), :draw(:tuck, 8), :kick(45), :snore]
}

test "a mistake names its line" {
  (text, words) = each(
    ("Ann: juggle 3", "trained to 'juggle'"),
    ("Cat: roll 3", "'Cat' is not in this bed"),
    ("Ann roll 3", "name and a colon"),
    ("Ann:", "promised a movement. We have been given nothing."),
    ("Ann: roll 3,", "promised a movement"),
    ("Ann: roll 3 tuck 3", "promised a comma"),
    ("Ann: roll 0", "feet from 1 to 100000"),
    ("Ann: roll 100001", "feet from 1 to 100000"),
    ("Ann: tuck 99999999999999999999", "feet from 1 to 100000"),
    ("Ann: tuck 1.5", "given '1.5'"),
    ("Ann: coil 5", "'left' or 'right'"),
    ("Ann: kick left 361", "degrees from 0 to 360"),
    ("Ann: roll 1 left 4611686018427387904", "degrees from 0 to 360"),
    ("blanket 5", "only one blanket"),
    ("sleepers A and B", "cannot be changed"),
    ("night \"Frost", "left open"),
    ("night Frost", "double quotes"),
    ("night \" \"", "promised a title"),
    ("night \"a\" b", "end of the line"),
    ("night \"\u{1}\"", "printer refuses"),
    ("night \"\u{ffff}\"", "printer refuses"),
  )
  expect_mistake("{bed}\n{text}\nAnn: snore", 4, words)
}

test "a night needs two sleepers and a blanket" {
  expect_mistake("", 1, "not been introduced")
  expect_mistake("blanket 5\nAnn: snore\n{bed}", 2, "not been introduced")
  expect_mistake("\nsleepers A and B\n\n", 2, "No blanket")
  expect_mistake("sleepers A", 1, "exactly two")
  expect_mistake("sleepers A and B and C", 1, "exactly two")
  expect_mistake("sleepers Zoë and ZOË", 1, "not a name")
  expect_mistake(['\n', 0xff], 2, "UTF-8")
}
