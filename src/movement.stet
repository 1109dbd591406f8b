// What a sleeper can do, and how it's written.
import unicode
import ./flourish { Angle, Feet, Shape, Side, max_feet }
import ./handwriting { Letter }
import ./line { Line }
import ./routine { Routine, Step }

// Habits and mirrors multiply, so without a limit a few lines could outlast the audience.
pub const max_movements = 10_000

pub fn too_many_movements(is_mirrored: Bool) -> Text {
  limit = "The doctor forbids more than {max_movements} movements in one turn."
  mirrors = if is_mirrored { " Mirrored ones count." } else { "" }
  "{limit}{mirrors} Each letter or space in a mutter counts as one movement."
}

pub type Movement =
  | draw(Shape, Feet)
  | write(forwards: Letter, backwards: Letter)  // the next letter, from each end of the words
  | kick(Angle)
  | snore

// Words are always muttered whole, so their letters come to the same from either end.
pub fn Movement.feet_asked(self) -> Int {
  match self {
    :draw(_, feet) => feet
    :write(forwards, _) => forwards.feet()
    :kick(_) | :snore => 0
  }
}

// Which way it turns, and how much: to the left if it's positive.
spec fn Movement.leaning(self) -> Int {
  match self {
    :draw(:roll(degrees, _), _) | :kick(degrees) => degrees
    :draw(:coil(side), _) => side.sign
    else => 0
  }
}

// The same movement with left and right swapped. Letters aren't, so that words still read properly.
pub fn Movement.mirrored(self) -> Movement {
  claim result.leaning() == -@leaning()
  claim if @leaning() == 0 { result == self }

  // A mirror image takes no more or less blanket.
  claim result.feet_asked() == @feet_asked()

  match self {
    :draw(:roll(degrees, over), feet) => :draw(:roll(-degrees, over), feet)
    :draw(:coil(side), feet) => :draw(:coil(side.other()), feet)
    :kick(degrees) => :kick(-degrees)
    :draw(:tuck | :letter(_), _) | :write(_, _) | :snore => self
  }
}

pub proof fn mirroring_twice_swaps_back(movement: Movement) {
  claim movement.mirrored().mirrored() == movement
}

type Verb = roll | coil | tuck | kick | mutter | snore | mirror

pub fn read_feet(edit line: Line) -> Feet { line.amount("foot", "feet", 1, max_feet) }

fn eat_side(edit line: Line) -> Side? {
  if line.eat("left") { :left } else if line.eat("right") { :right } else { none }
}

fn read_side(edit line: Line) -> Side {
  eat_side(edit line) else fail line.disappointment("'left' or 'right'")
}

fn read_angle(edit line: Line, side: Side) -> Angle {
  side.sign * line.amount("degree", "degrees", 0, 360)
}

fn read_muttering(edit line: Line) -> List<Movement> {
  var letters = List<Letter>()
  words = line.quote("some words")
  for char in words.chars {
    letter = Letter.of_char(char)
      else fail line.mistake("No blanket can be bent into '{char}'. It does a to z, and spaces.")
    letters.push(letter)
  }

  List.filled_by(letters.size, at => :write(letters[at], letters[letters.size - 1 - at]))
}

fn read_verb(edit line: Line, verb: Verb) -> Routine {
  match verb {
    :roll => {
      feet = read_feet(edit line)
      degrees = if eat_side(edit line) is some(side) { read_angle(edit line, side) } else { 0 }
      Routine.of([:draw(:roll(degrees, feet), feet)])
    }
    :coil => {
      side = read_side(edit line)
      Routine.of([:draw(:coil(side), read_feet(edit line))])
    }
    :tuck => Routine.of([:draw(:tuck, read_feet(edit line))])
    :kick => {
      side = read_side(edit line)
      Routine.of([:kick(read_angle(edit line, side))])
    }
    :mutter => Routine.of(read_muttering(edit line))
    :snore => Routine.of([:snore])
    :mirror => Routine.mirror()
  }
}

// The habits that have been formed so far. A habit can only use earlier ones, so none goes on for
// ever. They aren't written out until a turn uses them, since a script may have any number.
pub type Habits { by_name: Map<Text, Routine> }

pub fn Habits.new() -> Habits { Habits { by_name: Map() } }

// Reads the rest of the line as a new habit.
pub fn Habits.form(edit self, name: Str, edit line: Line) {
  key = unicode.name_key(name)
  if name.is_empty() or name.contains(" ") {
    fail line.mistake(
      "A habit is known by a single word, as in: habit fidget: tuck 9, kick left 30"
    )
  }

  if Verb.from_name(key) is not none or @by_name.has(key) {
    fail line.mistake("'{name}' is in the repertoire already, and old habits cannot be changed.")
  }

  @by_name[key] = read_routine(edit line, self)
}

fn read_movement(edit line: Line, habits: Habits) -> Routine {
  word = line.word("a movement")
  key = unicode.name_key(word)
  if Verb.from_name(key) is some(verb) { return read_verb(edit line, verb) }
  if habits.by_name.get(key) is some(habit) { return habit }

  known = Verb.all.map(verb => "{verb.name}") + habits.by_name.keys()
  fail line.mistake(
    "No artiste has been trained to '{word}'. The repertoire is: {known.join(", ")}."
  )
}

// Reads the rest of a line: movements and habits with commas between them, each perhaps followed
// by a number of times.
pub fn read_routine(edit line: Line, habits: Habits) -> Routine {
  claim line.number == old line.number
  claim if fails mistake { mistake.line == line.number }

  var steps = List<Step>(), size = 0
  loop {
    once = read_movement(edit line, habits)
    times = line.times(max_movements)
    size += once.size * times
    if size > max_movements { fail line.mistake(too_many_movements(is_mirrored: false)) }

    steps.push(Step { routine: once, times })
    if line.is_finished() { return Routine.series(steps) }
    if line.eat("until") {
      fail line.mistake("'until morning' goes on the line above the turns, and 'end' below them.")
    }

    if not line.eat_comma() { fail line.disappointment("a comma or the end of the line") }
  }
}
