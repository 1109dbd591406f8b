// Joined-up letters for a pen that can't be lifted, so an i has no dot.
import vectors { Vec2, vec2 }

// Strokes that several letters begin with.
const bowl = "1,8 3,10 6,10  7,10 8,10 9,9  5,11.5 1,9 1,4.5  1,-2 9,-2 10,10"
const tall = "3,9 8,14 8,18  8,22.5 2,22.5 2,14"
const hump = "1,8 2,10 3.5,10  6,10 5,4 4.5,0"
const rise = "1,6.5 2,8.5 3,10.5"

// A letter is a run of cubic Bézier curves, each given by two control points and an end, in feet.
// It stands on y = 0, a small one is 10 high, and every one starts at (0, 5) and ends at y = 5.
pub table Letter | curves: Text {
  a              | "{bowl}  9.5,5 9,0 12,0  14,0 15,3 16,5"
  b              | "{tall}  2,6 1,0 6,0  11,0 12,6 10,10  11,7 14,5 16,5"
  c              | "1,8 3,10 6,10  7,10 8,10 9,8.5  6,12 1,9 1,4.5  1,-2 10,-1.5 13,5"
  d              | "{bowl}  10,13 10.5,17 11,20  10,10 8,0 12,0  14,0 15,3 16,5"
  e              | "4,3 9,4.5 9,8  9,11.5 2,11.5 2,5  2,-2 11,-1.5 13,5"
  f              | "{tall}  2,6 0,-11 4,-11  9,-11 9,-1 2,2  6,1 10,2 12,5"
  g              | "{bowl}  10,4 10,-11 4,-11  -1,-11 1,-5 7,-3  12,-1 14,2 15,5"
  h              | "{tall}  2,9 2,4 1.5,0  2,6 5,10 8,10  13,10 8,0 13,0  15,0 16,3 17,5"
  i              | "{rise}  2,5 1.5,0 5,0  7,0 8,3 9,5"
  j              | "{rise}  3,4 3,-11 -3,-11  -8,-11 -6,-5 0,-3  5,-1 8,2 9,5"
  k              | "{tall}  2,9 2,4 1.5,0  2,7 5,10 8,10  12,10 11,4 4,4  9,4 8,0 12,0  14,0 15,3 16,5"
  l              | "{tall}  2,6 1,0 6,0  8.5,0 10,3 11,5"
  m              | "{hump}  5,6 8,10 10,10  13,10 12,4 12,0  12,6 15,10 17,10  22,10 16,0 22,0  24,0 25,3 26,5"
  n              | "{hump}  5,6 8,10 11,10  16,10 10,0 15.5,0  17.5,0 18.5,3 19.5,5"
  o              | "1,8 3,10 6,10  3,10 1,8 1,4.5  1,-1.5 10,-1.5 10,5.5  10,9 8,10 6,10  10,10 11,5 15,5"
  p              | "{rise}  2.5,4 2,-4 1.5,-11  2,-4 2,0 2.5,4  4,12 12,12 12,5  12,0 7,-1 3,1  8,-1.5 15,0 17,5"
  q              | "{bowl}  9.5,4 7,-11 11,-11  15,-11 15,-3 10,-1  13,-1 16,2 17,5"
  r              | "1,7 2,9 3,12  4,9.5 7,9.5 10,10  9,5 8,0 12,0  14,0 15,3 16,5"
  s              | "2,7 4,9 5,11.5  6,8 10,6 10,3  10,-1 4,-1 2,1.5  6,-1.5 13,-1 16,5"
  t              | "2,8 4,14 4,19  4,17 4,15 4,13  2,13 0,13 -1,13  3,13 7,13 10,13  8,13 6,13 4,13  3,6 3,0 7,0  9,0 11,3 12,5"
  u              | "{rise}  2,5 1,0 5,0  9,0 10,6 11,10.5  10,5 9.5,0 13,0  15,0 16,3 17,5"
  v              | "1,8 2,10 3,10  5,10 5,3 7,0  10,3 12,7 12,10.5  13,7 15,5 17,5"
  w              | "{rise}  2,5 1,0 5,0  8,0 9,5 10,9  9,5 9,0 13,0  17,0 18,6 17,10.5  18,7 20,5 22,5"
  x              | "{rise}  4,9 6,7 7,5  9,7 10,9 12,11  9,7 5,3 2,-1  4,1 5,3 7,5  9,2 10,0 12,0  14,0 15,3 16,5"
  y              | "{rise}  2,5 1,0 5,0  9,0 10,6 11,10.5  10,4 11,-11 5,-11  0,-11 2,-5 8,-3  13,-1 15,2 16,5"
  z              | "1,7 1.5,9 2,10  5,10 8,10 11,10  8,7 5,3 2,0  9,0 13,-1 15,5"
  space          | "4,5 8,5 12,5"
}

pub fn Letter.of_char(char: Char) -> Letter? {
  if char == ' ' { :space } else { Letter.from_name("{char.lower_ascii()}") }
}

// A point on a letter, and how far along the letter it is.
data Mark { at: Vec2<F64>, along: F64 }

fn read_point(text: Str) -> Vec2<F64> {
  [x, y] = text.split(',').filter_map(part => part.to_float()) else panic("a point is x,y")
  vec2(x, y)
}

// Follows a letter's curves in short steps.
fn marks_along(letter: Letter) -> List<Mark> {
  points = letter.curves.words().map(read_point)
  var pen = Mark { at: vec2(0.0, 5.0), along: 0.0 }
  var marks: List<Mark> = [pen]
  for curve in points.chunks(3) {
    start = pen.at
    for step in 1..=32 {
      t = F64(step) / 32.0
      (a, b, c) = (start.mix(curve[0], t), curve[0].mix(curve[1], t), curve[1].mix(curve[2], t))
      at = a.mix(b, t).mix(b.mix(c, t), t)
      pen = Mark { at, along: pen.along + (at - pen.at).length() }
      marks.push(pen)
    }
  }

  marks
}

const alphabet: List<List<Mark>> = Letter.all.map(marks_along)

fn Letter.length(self) -> F64 {
  alphabet[Int(self)].last()?.along else panic("it has a start")
}

// How much blanket the letter takes. It's drawn a little larger or smaller to make that exact.
pub fn Letter.feet(self) -> Int { @length().round().to_int() else panic("a letter is finite") }

fn Letter.point_at(self, feet: F64) -> Vec2<F64> {
  marks = alphabet[Int(self)]
  along = feet / F64(@feet()) * @length()
  passed = marks[1..marks.size - 1].partition_point(mark => mark.along < along)
  (from, to) = (marks[passed], marks[passed + 1])
  from.at.mix(to.at, (along - from.along) / (to.along - from.along))
}

// The direction, in radians, from one distance along the letter to another.
pub fn Letter.direction(self, from: F64, to: F64) -> F64 {
  step = @point_at(to) - @point_at(from)
  step.y.atan2(step.x)
}

expect Letter.of_char('Q') == :q and Letter.of_char('!') is none
expect Letter.space.feet() == 12
