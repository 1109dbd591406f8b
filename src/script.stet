// Reads a script into the turns that will be taken, in order. Every mistake is found here, so any
// Script can be performed.
import unicode
import ./flourish { Feet, Side }
import ./line { Line }
import ./movement { Habits, read_feet, read_routine }
import ./ringmaster { Mistake }
import ./schedule { Pace, Schedule }
import ./time_of_night { night_minutes }
import ./turns { Cue, Turn }

pub data Sleepers { left: Text, right: Text }

pub fn Sleepers.name(self, side: Side) -> Str {
  if side == :left { @left } else { @right }
}

pub data Script {
  title: Text?,
  sleepers: Sleepers,
  length: Feet,
  pace: Pace,
  turns: List<Turn>,  // in the order that they're taken, with every round of each repeat
}

type Reader {
  title: Text? = none,
  sleepers: Sleepers? = none,
  length: Feet? = none,
  habits: Habits = Habits(),
  schedule: Schedule = Schedule(),
}

const no_sleepers = "The artistes have not been introduced. Begin with: sleepers Mabel and Arthur"
const no_blanket = "No blanket has been provided. Begin with: blanket 600 feet"

fn is_same_name(a: Str, b: Str) -> Bool { unicode.name_key(a) == unicode.name_key(b) }

fn Sleepers.side_of(self, name: Str) -> Side? {
  Side.all.first_where(side => is_same_name(@name(side), name))
}

// The small print names both sleepers at every theft, so a long name is printed hundreds of times.
const max_name_characters = 100

fn read_sleepers(edit line: Line) -> Sleepers {
  claim line.number == old line.number
  claim if fails mistake { mistake.line == line.number }

  left = line.words(until: "and")
  right = if line.eat("and") { line.words(until: "and") } else { "" }
  if left.is_empty() or right.is_empty() or not line.is_finished() {
    fail line.mistake("The bed is licensed for exactly two, as in: sleepers Mabel and Arthur")
  }

  if max(left.char_count(), right.char_count()) > max_name_characters {
    fail line.mistake("No artiste is billed in more than {max_name_characters} characters.")
  }

  if is_same_name(left, right) {
    fail line.mistake("The artistes may share a bed, but not a name.")
  }

  Sleepers { left, right }
}

fn Reader.read_turn(edit self, edit line: Line, name: Str) {
  sleepers = @sleepers else fail line.mistake(no_sleepers)
  if @length is none { fail line.mistake(no_blanket) }
  side = sleepers.side_of(name) else fail line.mistake(
    "'{name}' is not in this bed. It holds {sleepers.left} and {sleepers.right}."
  )

  // A turn that's too late is blamed for that, whatever is wrong with its movements.
  @schedule.check_time_for_turn(line)
  routine = read_routine(edit line, @habits)
  @schedule.take_cue(Cue { line: line.number, side, routine })
}

fn settled_twice(line: Line, what: Str) -> Mistake {
  line.mistake("The {what} cannot be changed once announced.")
}

fn Reader.read_line(edit self, edit line: Line) {
  // The blame falls on this line, on the first of the repeat that it ends, or on an earlier turn,
  // whose mirror may have grown too long in a later round.
  claim if fails mistake {
    mistake.line == old line.number
      or mistake.line == (old @schedule).open_lines().last()
      or (old @schedule).turns.cue_lines().has(mistake.line)
  }

  claim every cue in @schedule.turns.cue_lines() {
    cue == old line.number or (old @schedule).turns.cue_lines().has(cue)
  }

  claim every open in @schedule.open_lines() {
    open == old line.number or (old @schedule).open_lines().has(open)
  }

  if line.label() is some(label) {
    (first, rest) = label.cut(' ')
    if first.equals_no_case_ascii("habit") and @sleepers?.side_of(label) is none {
      @habits.form(rest else "", edit line)
    } else {
      @read_turn(edit line, label)
    }
  } else if line.eat("night") {
    if @title is not none { fail settled_twice(line, "title") }
    @title = line.quote("a title")
  } else if line.eat("sleepers") {
    if @sleepers is not none { fail settled_twice(line, "sleepers") }
    @sleepers = read_sleepers(edit line)
  } else if line.eat("blanket") {
    if @length is not none {
      fail line.mistake("There is only one blanket. That is the act.")
    }

    @length = read_feet(edit line)
  } else if line.eat("pace") {
    pace = line.amount("minute", "minutes", 1, night_minutes)
    @schedule.set_pace(line, pace)
  } else if line.eat("repeat") {
    count = line.amount("time", "times", 1, night_minutes)
    @schedule.open_repeat(line, :times(count))
  } else if line.eat("until") {
    if not line.eat("morning") { fail line.disappointment("'morning'") }
    @schedule.open_repeat(line, :until_morning)
  } else if line.eat("end") {
    @schedule.close_repeat(line)
  } else if line.eat("habit") {
    fail line.mistake("A habit's name is followed by a colon, as in: habit fidget: tuck 9")
  } else if not line.is_finished() {
    fail line.disappointment(
      "a sleeper's name and a colon, or night, sleepers, blanket, pace, habit, repeat, until or end"
    )
  }

  line.finish()
}

// Like the poster, this can't reach a clock, a file or a random number.
pub fn parse(source: [u8]) -> Script fails Mistake uses nothing {
  claim terminates

  // Every turn begins before six.
  claim if succeeds { (result.turns.size - 1) * result.pace < 8 * 60 }

  // A mistake is on one of the script's lines.
  claim if fails mistake { 1 <= mistake.line <= source.parts('\n').size }

  var reader = Reader {}, number = 0

  // What's missing altogether is blamed on the last line that says anything.
  var last_line = 1
  for bytes in source.split('\n') {
    invariant number + _rest.remaining().size == source.parts('\n').size
    invariant number >= 0 and 1 <= last_line <= max(number, 1)
    invariant every open in reader.schedule.open_lines() { 1 <= open <= number }
    invariant every cue in reader.schedule.turns.cue_lines() { 1 <= cue <= number }

    number += 1
    var line =
      Line(number, if number == 1 { bytes.strip_prefix("\u{feff}") else bytes } else { bytes })
    if not line.is_finished() { last_line = number }
    reader.read_line(edit line)
  }

  sleepers = reader.sleepers else fail Mistake { line: last_line, complaint: no_sleepers }
  length = reader.length else fail Mistake { line: last_line, complaint: no_blanket }
  turns = reader.schedule.finish()
  Script { title: reader.title, sleepers, length, pace: reader.schedule.pace, turns }
}
