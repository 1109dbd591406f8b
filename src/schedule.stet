// The order in which turns are taken, with every repeat written out.
import ./line { Line }
import ./ringmaster { Mistake }
import ./time_of_night { night_minutes }

// The minutes that each turn takes.
pub type Pace = Int where 1 <= it <= night_minutes

pub type Repeat = times(Int) | until_morning

// A repeat that hasn't met its `end`. Its turns begin at `start` in the order.
type Block { line: Int, start: Size, repeat: Repeat }

// `order` has the position in the script of each turn that's taken.
pub type Schedule {
  pub readonly pace: Pace,
  pub readonly order: List<Size>,
  blocks: List<Block>,
  is_over: Bool = false,  // An `until morning` has taken the rest of the night.
}
  // Every turn begins before morning.
  claim (@order.size - 1) * @pace < night_minutes

pub fn Schedule.new() -> Schedule { Schedule { pace: 10, order: [], blocks: [] } }

// The lines on which the repeats that are still open began.
pub spec fn Schedule.open_lines(self) -> [Int] { @blocks.map(block => block.line) }

pub fn Schedule.set_pace(edit self, line: Line, pace: Pace) {
  if not @order.is_empty() {
    fail line.mistake("The pace must be agreed before the first turn.")
  }

  @pace = pace
}

// How many more turns can begin before morning.
fn Schedule.turns_left(self) -> Int { night_minutes.ceil_div(@pace) - @order.size }

fn Schedule.overslept(self, line: Int) -> Mistake {
  if @is_over {
    return Mistake { line, complaint: "Morning comes first. No turn can follow 'until morning'." }
  }

  turns = night_minutes.ceil_div(@pace).with_noun("turn", "turns")
  minutes = @pace.with_noun("minute", "minutes")
  advice = if @pace > 1 { " For more, shorten the pace, as in: pace 1 minute" } else { "" }
  Mistake { line, complaint: "Morning comes first. The night holds {turns} of {minutes}.{advice}" }
}

pub fn Schedule.add(edit self, line: Line, turn: Size) {
  if @turns_left() == 0 { fail @overslept(line.number) }
  @order.push(turn)
}

pub fn Schedule.open(edit self, line: Line, repeat: Repeat) {
  @blocks.push(Block { line: line.number, start: @order.size, repeat })
}

pub fn Schedule.close(edit self, line: Line) {
  claim if fails mistake {
    mistake.line == ((old self).open_lines().last() else line.number)
  }

  block = @blocks.pop() else fail line.mistake("This is the end of something that never began.")
  round = copy @order[block.start..]
  if round.is_empty() {
    fail Mistake { line: block.line, complaint: "An encore has been called for no turns at all." }
  }

  more = match block.repeat {
    :times(count) => (count - 1) * round.size
    :until_morning => @turns_left()
  }

  if more > @turns_left() { fail @overslept(block.line) }
  for at in 0..more { @order.push(round[at % round.size]) }
  if block.repeat is :until_morning { @is_over = true }
}

pub fn Schedule.finish(self) {
  if @blocks.last() is some(block) {
    fail Mistake { line: block.line, complaint: "What begins here has no 'end'. All things must." }
  }
}
