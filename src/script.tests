import ./movement { Movement }
import ./poster

const bed = "sleepers Ann and Old Bob\nblanket 100 feet\n"

fn movements(text: Str) -> List<Movement> { parse(bed + text).turns[0].movements.value }

// The line of each turn that's taken. The text begins on line 3.
fn turn_lines(text: Str) -> List<Int> { parse(bed + text).turns.map(turn => turn.line) }

fn expect_mistake(source: [u8], line: Int, words: Str) {
  _ = parse(source) catch mistake {
    expect mistake.line == line
    expect mistake.complaint.contains(words)
    return
  }

  panic("the script was accepted")
}

test "a script gives the title, the sleepers, the blanket and the turns" {
  script = parse("night \"No. #1: Frost\"  # a comment\n\n{bed}old  BOB: snore\nAnn: snore")
  expect script.title == "No. #1: Frost" and script.length == 100
  expect script.sleepers == Sleepers { left: "Ann", right: "Old Bob" }
  expect script.turns.map(turn => turn.side) == [:right, :left]
}

test "a byte-order mark, tabs and CR LF make no difference" {
  expect parse("\u{feff}sleepers\tAnn and Old Bob\r\n\tBLANKET 100\r\n") == parse(bed)
}

test "each movement is read" {
  expect movements("Ann: roll 1 foot, roll 9 right 90 degrees")
    == [:draw(:roll(0, 1), 1), :draw(:roll(-90, 9), 9)]
  expect movements("Ann: coil left 30, tuck 8, kick left 45, snore")
    == [:draw(:coil(:left), 30), :draw(:tuck, 8), :kick(45), :snore]
}

test "a mistake names its line" {
  (text, words) = each(
    ("Ann: juggle 3", "trained to 'juggle'"),
    ("Cat: roll 3", "'Cat' is not in this bed"),
    ("Ann roll 3", "name and a colon"),
    ("Ann:", "promised a movement. We have been given nothing."),
    ("Ann: roll 3,", "promised a movement"),
    ("Ann: , roll 3", "given a comma"),
    ("Ann: roll: 3", "given a colon"),
    ("\u{feff}Ann: snore", "is not in this bed"),  // Only the first line may have the mark.
    ("Ann: roll 3 tuck 3", "promised a comma"),
    ("Ann: roll 0", "feet from 1 to 100000"),
    ("Ann: roll 100001", "feet from 1 to 100000"),
    ("Ann: tuck 99999999999999999999", "feet from 1 to 100000"),
    ("Ann: tuck 1.5", "given '1.5'"),
    ("Ann: coil 5", "'left' or 'right'"),
    ("Ann: kick left 361", "degrees from 0 to 360"),
    ("Ann: roll 1 left 4611686018427387904", "degrees from 0 to 360"),
    ("Ann: snore 0 times", "times from 1 to 10000"),
    ("Ann: snore 10000 times, snore", "doctor forbids"),
    ("Ann: mirror", "nothing to mirror"),
    ("Ann: mirror left", "promised a comma"),
    ("habit Mirror: snore", "repertoire already"),
    ("Ann: snore until morning", "the line above"),
    ("habit fuss: snore, fuss", "trained to 'fuss'"),
    ("habit Roll: snore", "repertoire already"),
    ("habit a b: snore", "single word"),
    ("habit: snore", "single word"),
    ("habit fuss", "followed by a colon"),
    ("repeat 2 times", "has no 'end'"),
    ("repeat 2\nend", "no turns at all"),
    ("until morning\nend", "no turns at all"),
    ("until noon", "promised 'morning'"),
    ("end", "never began"),
    ("pace 0", "minutes from 1 to 480"),
    ("Ann: mutter \"no!\"", "bent into '!'"),
    ("Ann: mutter no", "double quotes"),
    ("blanket 5", "only one blanket"),
    ("sleepers A and B", "cannot be changed"),
    ("night \"Frost", "left open"),
    ("night Frost", "double quotes"),
    ("night \" \"", "promised a title"),
    ("night \"a\" b", "end of the line"),
    ("night \"\u{1}\"", "printer refuses"),
    ("night \"\u{ffff}\"", "printer refuses"),
  )
  expect_mistake("{bed}\n{text}\nAnn: snore", 4, words)
}

test "a night needs two sleepers and a blanket" {
  expect_mistake("", 1, "not been introduced")
  expect_mistake("blanket 5\nAnn: snore\n{bed}", 2, "not been introduced")
  expect_mistake("\nsleepers A and B\n\n", 2, "No blanket")
  expect_mistake("sleepers A and B\nA: snore\nblanket 5", 2, "No blanket")
  expect_mistake("sleepers A", 1, "exactly two")
  expect_mistake("sleepers A and B and C", 1, "exactly two")
  expect_mistake("sleepers Zoë and ZOË", 1, "not a name")
  expect_mistake(['\n', 0xff], 2, "UTF-8")
}

test "a second title is a mistake" { expect_mistake("night \"a\"\n{bed}night \"a\"", 4, "title") }

test "only the first mistake is announced" {
  expect_mistake("{bed}repeat 2\nAnn: juggle\nCat: snore", 4, "juggle")
}

test "a name has at most 100 characters" {
  longest = "é".repeat(100)
  expect parse("sleepers {longest} and B\nblanket 5").sleepers.left == longest
  expect_mistake("blanket 5\nsleepers {longest}e and B", 2, "more than 100 characters")
  expect_mistake("blanket 5\nsleepers A and B {longest}", 2, "more than 100 characters")
}

test "a habit can be repeated, and can use earlier habits" {
  expect movements("habit a: kick left 1\nhabit B: a 2 times, snore\nAnn: b 2 times")
    == [:kick(1), :kick(1), :snore, :kick(1), :kick(1), :snore]
  expect_mistake("habit a: snore\nhabit A: snore", 2, "repertoire already")
  expect_mistake("habit a: snore 101 times\nhabit b: a 100 times", 2, "doctor forbids")
}

table Count | times: Int {
  once      | 1
  twice     | 2
  often     | 100
}

// Each item of a habit picks an earlier habit, and says how many times.
type Items = List<(u8, Count)> where 1 <= it.size <= 3
type Repertoire = List<Items> where it.size <= 6

test "habits match a model that writes each one out in full" (habits: Repertoire) {
  var source = "{bed}habit h0: kick left 1\nhabit h1: mutter \"no\"\n"
  var model: List<List<Movement>> = [[:kick(1)], [:write(:n, :o), :write(:o, :n)]]
  for items in habits {
    picks = items.map(((pick, count)) => (Int(pick) % model.size, count.times))
    body = picks.map(((at, times)) => "h{at} {times} times").join(", ")
    source.add("habit h{model.size}: {body}\n")
    if picks.sum(((at, times)) => model[at].size * times) > 10_000 {
      expect_mistake(source, model.size + 3, "doctor forbids")
      return
    }

    var whole = List<Movement>()
    for (at, times) in picks {
      for _ in 0..times { whole.extend(model[at]) }
    }

    expect parse("{source}Ann: h{model.size}").turns[0].movements.value == whole
    model.push(whole)
  }
}

test "a sleeper may be named after a word of the language" {
  script = parse("sleepers Habit and End\nblanket 5\nEnd: snore\nHabit: snore")
  expect script.turns.map(turn => turn.side) == [:right, :left]
}

test "a habit called time can follow a comma" {
  expect movements("habit time: snore\nAnn: kick left 1, time") == [:kick(1), :snore]
}

// Every word of the language but the movements, which a habit can't be named after.
const keywords = "night sleepers and blanket pace habit repeat until morning end left right "
  + "foot feet degree degrees minute minutes time times 2"

test "a habit's name makes no difference to what it does, wherever it's used" {
  name = each(keywords.words().list())
  before = each(
    "roll 1",
    "roll 1 left 2",
    "coil left 1",
    "kick left 1",
    "mutter \"a\"",
    "snore 2 times",
    "it",
  )
  after = each("", " 1 time", " 2 times", ", it")
  text = "habit it: tuck 9\nAnn: it{after}, {before}, it{after}"
  expect movements(text.replace(" it", " {name}")) == movements(text)
}

test "repeats nest" {
  expect turn_lines("repeat 2 times\nAnn: snore\nrepeat 2\nOld Bob: snore\nend\nend")
    == [4, 6, 6, 4, 6, 6]
}

test "morning stops the last round wherever it has got to" {
  night = "Ann: snore\nuntil morning\nOld Bob: snore\nAnn: snore\nend\n"
  expect parse("{bed}{night}").turns.size == 48
  expect turn_lines("pace 140 minutes\n{night}") == [4, 6, 7, 6]
  expect_mistake("{bed}{night}Ann: snore", 8, "No turn can follow")
  expect_mistake("{bed}{night}pace 1", 8, "before the first turn")
}

test "a turn after 'until morning' isn't put down to the pace" {
  expect parse("{bed}until morning\nAnn: snore\nend\nAnn: snore") fails Mistake {
    line: 6,
    complaint: "Morning comes first. No turn can follow 'until morning'.",
  }
}

test "a repeat that outlasts the night is refused" {
  expect parse("{bed}repeat 48\nAnn: snore\nend").turns.size == 48
  expect_mistake(
    "{bed}repeat 49\nAnn: snore\nend",
    3,
    "Morning comes first. The night holds 48 turns of 10 minutes",
  )
}

const every_part = """
  night "Zoë's"  # a comment
  sleepers Ann and Bob
  blanket 100 feet
  pace 20
  habit fuss: tuck 5, kick left 30
  repeat 2 times
    Ann: fuss 3 times, coil left 9
  end
  until morning
    Bob: roll 4 right 10, snore, mutter "oh no"
  end
  """

test "a damaged script ends in a poster or an announcement" (changes: List<(u16, u8?)>) {
  var source = copy every_part.bytes
  for (position, change) in changes {
    if source.is_empty() { break }
    at = Int(position) % source.size
    if change is some(byte) { source[at] = byte } else { _ = source.remove(at) }
  }

  parsed = parse(source) catch mistake {
    expect ringmaster.announce(mistake, source).contains("on line {mistake.line}.")
    return
  }

  expect poster.print(parsed).ends_with("</svg>\n")
}

table Remark | text: Str {
  silence    | ""
  bare       | "#"
  spaced     | " # hi "
  quoting    | "\t# \"Zoë # 1"
}

type Opening = Int where 0 <= it < 4
type Returns = Int where 1 <= it <= 3

test "a carriage return is harmless at the end of a line, and a mistake before a turn" (
  opening: Opening,
  remark: Remark,
  returns: Returns,
  last_remark: Remark,
) {
  first = ["Ann: roll 6", "habit fuss: snore", "night \"No. #1\"", "#"][opening] + remark.text
  (second, gap) = ("Old Bob: roll 5{last_remark.text}", "\r".repeat(returns))
  expect parse("{bed}{first}{gap}\n{second}{gap}") == parse("{bed}{first}\n{second}")
  expect parse("{bed}{first}{gap}{second}{gap}\n") fails Mistake { line: 3, .. }
}
