// Fits a script's cues into the night, and takes those in a repeat once for each round.
import ./line { Line }
import ./ringmaster { Mistake }
import ./time_of_night { night_minutes }
import ./turns { Cue, Turn, Turns }

// The minutes that each turn takes.
pub type Pace = Int where 1 <= it <= night_minutes

pub type Repeat = times(Int) | until_morning

// A repeat that hasn't met its `end`. `start` turns were taken before it.
type Block { line: Int, start: Size, repeat: Repeat }

pub type Schedule {
  pub readonly pace: Pace,
  pub readonly turns: Turns,
  blocks: List<Block>,
  is_over: Bool = false,  // An `until morning` has taken the rest of the night.
}
  // Every turn begins before morning.
  claim (@turns.count() - 1) * @pace < night_minutes

pub fn Schedule.new() -> Schedule { Schedule { pace: 10, turns: Turns(), blocks: [] } }

// The lines on which the repeats that are still open began.
pub spec fn Schedule.open_lines(self) -> [Int] { @blocks.map(block => block.line) }

pub fn Schedule.set_pace(edit self, line: Line, pace: Pace) {
  if @turns.count() > 0 {
    fail line.mistake("The pace must be agreed before the first turn.")
  }

  @pace = pace
}

// How many more turns can begin before morning.
fn Schedule.turns_left(self) -> Int { night_minutes.ceil_div(@pace) - @turns.count() }

fn Schedule.overslept(self, line: Int) -> Mistake {
  if @is_over {
    return Mistake { line, complaint: "Morning comes first. No turn can follow 'until morning'." }
  }

  turns = night_minutes.ceil_div(@pace).with_noun("turn", "turns")
  minutes = @pace.with_noun("minute", "minutes")
  advice = if @pace > 1 { " For more, shorten the pace, as in: pace 1 minute" } else { "" }
  Mistake { line, complaint: "Morning comes first. The night holds {turns} of {minutes}.{advice}" }
}

pub fn Schedule.check_time_for_turn(self, line: Line) {
  if @turns_left() == 0 { fail @overslept(line.number) }
}

pub fn Schedule.take_cue(edit self, cue: Cue) {
  proved require @turns_left() > 0

  @turns.take_cue(cue)
}

pub fn Schedule.open_repeat(edit self, line: Line, repeat: Repeat) {
  @blocks.push(Block { line: line.number, start: @turns.count(), repeat })
}

// A repeat's first round was taken as it was read, so that mistakes are found in order. This takes
// the later rounds.
pub fn Schedule.close_repeat(edit self, line: Line) {
  // The blame falls on the repeat, on an `end` without one, or on a turn that has grown too long.
  claim if fails mistake {
    mistake.line == ((old self).open_lines().last() else line.number)
      or (old @turns).cue_lines().has(mistake.line)
  }

  claim every cue in @turns.cue_lines() { (old @turns).cue_lines().has(cue) }

  block = @blocks.pop() else fail line.mistake("This is the end of something that never began.")
  round_size = @turns.count() - block.start
  if round_size == 0 {
    fail Mistake { line: block.line, complaint: "An encore has been called for no turns at all." }
  }

  more = match block.repeat {
    :times(count) => (count - 1) * round_size
    :until_morning => @turns_left()
  }

  if more > @turns_left() { fail @overslept(block.line) }
  for at in 0..more { @turns.take_again(block.start + at % round_size) }
  if block.repeat is :until_morning { @is_over = true }
}

// Returns the night's turns, once the whole script has been read.
pub fn Schedule.finish(self) -> List<Turn> {
  if @blocks.last() is some(block) {
    fail Mistake { line: block.line, complaint: "What begins here has no 'end'. All things must." }
  }

  @turns.list()
}
