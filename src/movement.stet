// What a sleeper can do, and how it's written.
import ./flourish { Angle, Feet, Shape, Side, max_feet }
import ./line { Line }

pub type Movement = draw(Shape, Feet) | kick(Angle) | snore

type Verb = roll | coil | tuck | kick | snore

pub fn read_feet(edit line: Line) -> Feet { line.amount("foot", "feet", 1, max_feet) }

fn eat_side(edit line: Line) -> Side? {
  if line.eat("left") { :left } else if line.eat("right") { :right } else { none }
}

fn read_side(edit line: Line) -> Side {
  eat_side(edit line) else fail line.disappointment("'left' or 'right'")
}

fn read_angle(edit line: Line, side: Side) -> Angle {
  side.sign * line.amount("degree", "degrees", 0, 360)
}

fn read_verb(edit line: Line, verb: Verb) -> List<Movement> {
  match verb {
    :roll => {
      feet = read_feet(edit line)
      degrees = if eat_side(edit line) is some(side) { read_angle(edit line, side) } else { 0 }
      [:draw(:roll(degrees, feet), feet)]
    }
    :coil => {
      side = read_side(edit line)
      [:draw(:coil(side), read_feet(edit line))]
    }
    :tuck => [:draw(:tuck, read_feet(edit line))]
    :kick => {
      side = read_side(edit line)
      [:kick(read_angle(edit line, side))]
    }
    :snore => [:snore]
  }
}

// Reads the rest of a line: movements with commas between them.
pub fn read_movements(edit line: Line) -> List<Movement> {
  var movements = List<Movement>()
  loop {
    word = line.word("a movement")
    verb = Verb.from_name(word.lower_ascii())
      else fail line.mistake("No artiste in this company has been trained to '{word}'.")
    movements.append(read_verb(edit line, verb))
    if line.is_finished() { return movements }
    if not line.eat_comma() { fail line.disappointment("a comma or the end of the line") }
  }
}
