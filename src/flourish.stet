// A flourish is one stretch of blanket, laid out by one movement.
import ./handwriting { Letter }

// Each foot is a stripe on the poster, so this keeps a poster to a size that a browser can open.
pub const max_feet = 100_000

pub type Feet = Int where 1 <= it <= max_feet

// Degrees anticlockwise from the poster's right.
pub type Heading = Int where 0 <= it < 360

// A turn in degrees, to the left if it's positive.
pub type Angle = Int where -360 <= it <= 360

// A side of the bed, or a way to turn. `sign` is that of a turn's angle.
pub table Side | sign: Int {
  left         | 1
  right        | -1
}

pub table Side.other(self) -> Side {
  :left  => :right
  :right => :left
}

claim every side: Side { side.other() != side }

pub type Shape =
  | roll(degrees: Angle, over: Feet)  // bends by `degrees` in `over` feet
  | coil(Side)
  | tuck
  | letter(Letter)

// `heading` is the way that the sleeper faced on beginning it, and `feet` is what's left of it.
pub data Flourish { shape: Shape, heading: Heading, feet: Feet }

// How far the flourish turns its sleeper, in degrees.
pub fn Flourish.bend(self) -> Int {
  if @shape is :roll(degrees, over) { degrees * @feet / over } else { 0 }
}

pub fn turned(heading: Heading, degrees: Int) -> Heading { (heading + degrees).floor_mod(360) }

// A sleeper who faces left writes a word from its end, so that it isn't upside down.
pub fn writes_backwards(heading: Heading) -> Bool { 90 < heading < 270 }

expect turned(10, -30) == 340
expect Flourish { shape: :roll(90, 30), heading: 0, feet: 10 }.bend() == 30
