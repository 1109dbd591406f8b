// The order in which turns are taken, with every repeat written out, and the clock that ends it.
import ./line { Line }
import ./ringmaster { Mistake }

const bedtime_hour = 22
pub const night_minutes = 8 * 60

// A time of night, in minutes after bedtime.
pub type Minute = Int where 0 <= it <= night_minutes

pub const dawn: Minute = night_minutes

// The minutes that each turn takes.
pub type Pace = Int where 1 <= it <= night_minutes

// The time of night, `minute` minutes after bedtime.
pub fn clock_time(minute: Int) -> Text {
  hour = (bedtime_hour + minute / 60) % 24
  "{(hour + 11) % 12 + 1}.{(minute % 60).zero_pad(2)} {if hour < 12 { "a.m." } else { "p.m." }}"
}

expect clock_time(0) == "10.00 p.m." and clock_time(125) == "12.05 a.m."
expect clock_time(night_minutes) == "6.00 a.m."

// The hours from midnight to when this half of the day begins.
table half_day_start(suffix: Str) -> Int? {
  "am" or "a.m." => 0
  "pm" or "p.m." => 12
  _              => none
}

// Reads a time such as "1.40 a.m.", "1:40AM" or "11pm". It's none unless it's in the night.
pub fn read_time(text: Str) -> Minute? {
  lower = text.lower_ascii()
  suffix_at = try lower.find_in(ascii_set("ap"))
  (hour_digits, minute_digits): (Str, Str) = match lower[..suffix_at].trim_suffix(" ")
      .split_in(ascii_set(".:")) {
    [hour] => (hour, "00")
    [hour, minutes] => (hour, minutes)
    else => return none
  }

  if hour_digits.size > 2 or minute_digits.size != 2 { return none }
  (hour, minutes) = (try hour_digits.parse_digits(10), try minute_digits.parse_digits(10))
  if not (1 <= hour <= 12 and minutes < 60) { return none }
  hour_of_day = hour % 12 + (try half_day_start(lower[suffix_at..]))
  Minute.of((hour_of_day - bedtime_hour).floor_mod(24) * 60 + minutes)
}

pub type Repeat = times(Int) | until_morning

// A repeat that hasn't met its `end`. Its turns begin at `start` in the order.
type Block { line: Int, start: Size, repeat: Repeat }

// `order` has the position in the script of each turn that's taken.
pub type Schedule {
  pub readonly pace: Pace,
  pub readonly order: List<Size>,
  blocks: List<Block>,
  is_over: Bool = false,  // An `until morning` has taken the rest of the night.
}
  // Every turn begins before morning.
  claim (@order.size - 1) * @pace < night_minutes

pub fn Schedule.new() -> Schedule { Schedule { pace: 10, order: [], blocks: [] } }

// The lines on which the repeats that are still open began.
pub spec fn Schedule.open_lines(self) -> [Int] { @blocks.map(block => block.line) }

pub fn Schedule.set_pace(edit self, line: Line, pace: Pace) {
  if not @order.is_empty() {
    fail line.mistake("The pace must be agreed before the first turn.")
  }

  @pace = pace
}

// How many more turns can begin before morning.
fn Schedule.turns_left(self) -> Int { night_minutes.ceil_div(@pace) - @order.size }

fn Schedule.overslept(self, line: Int) -> Mistake {
  if @is_over {
    return Mistake { line, complaint: "Morning comes first. No turn can follow 'until morning'." }
  }

  turns = night_minutes.ceil_div(@pace).with_noun("turn", "turns")
  minutes = @pace.with_noun("minute", "minutes")
  advice = if @pace > 1 { " For more, shorten the pace, as in: pace 1 minute" } else { "" }
  Mistake { line, complaint: "Morning comes first. The night holds {turns} of {minutes}.{advice}" }
}

pub fn Schedule.add(edit self, line: Line, turn: Size) {
  if @turns_left() == 0 { fail @overslept(line.number) }
  @order.push(turn)
}

pub fn Schedule.open(edit self, line: Line, repeat: Repeat) {
  @blocks.push(Block { line: line.number, start: @order.size, repeat })
}

pub fn Schedule.close(edit self, line: Line) {
  claim if fails mistake {
    mistake.line == ((old self).open_lines().last() else line.number)
  }

  block = @blocks.pop() else fail line.mistake("This is the end of something that never began.")
  round = copy @order[block.start..]
  if round.is_empty() {
    fail Mistake { line: block.line, complaint: "An encore has been called for no turns at all." }
  }

  more = match block.repeat {
    :times(count) => (count - 1) * round.size
    :until_morning => @turns_left()
  }

  if more > @turns_left() { fail @overslept(block.line) }
  for at in 0..more { @order.push(round[at % round.size]) }
  if block.repeat is :until_morning { @is_over = true }
}

pub fn Schedule.finish(self) {
  if @blocks.last() is some(block) {
    fail Mistake { line: block.line, complaint: "What begins here has no 'end'. All things must." }
  }
}
