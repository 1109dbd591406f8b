// Where the blanket lies. It's laid as one chain of equal links, and a shape can only
// choose which way each link points. So no shape can tear the blanket or stretch it.
//
// Distances are in feet, y is up, and directions are in radians anticlockwise from the right.
import math { pi, tau }
import vectors { Vec2, vec2 }
import ./blanket { Blanket }
import ./flourish { Flourish, Heading, Shape, Side, writes_backwards }
import ./handwriting { Letter }

pub type Point = Vec2<F64>

pub const links_per_foot = 4
pub const link_feet = 1.0 / F64(links_per_foot)
pub const blanket_width = 2.4

// From one layer of a coil or a fold to the next.
const layer_gap = 3.0

// A coil of this many feet goes right round a sleeper, and leaves a hollow for them to lie in.
const winding_feet = 80
const hollow_radius = 8.0

// The directions of a stretch's links, given its direction at each distance along it.
fn links(feet: Size, direction_at: fn(F64) -> F64) -> List<F64> {
  claim result.size == feet * links_per_foot

  List.filled_by(feet * links_per_foot, at => direction_at((F64(at) + 0.5) * link_feet))
}

// A petal that points straight ahead: out along one edge, round the tip, and back to its start.
fn tuck_direction(length: F64, along: F64) -> F64 {
  spread = 0.3
  sweep = pi + 2.0 * spread
  radius = length / (2.0 / spread.tan() + sweep)
  ((along - radius / spread.tan()) / radius).clamp(0.0, sweep) - spread
}

// A spiral that lies straight ahead and winds to the left. A stalk leads to its rim, and a half
// circle leads from its innermost layer, of radius `inner`, to its centre.
fn coil_direction(length: F64, inner: F64, along: F64) -> F64 {
  stalk = (length / 8.0).clamp(0.0, 12.0)
  bend = (stalk * 0.8).clamp(0.0, 5.0)
  if along < stalk {
    return -pi / 2.0 * (1.0 - (stalk - along) / bend).clamp(0.0, 1.0)
  }

  winding(inner, length - stalk) - winding(inner, length - along) - pi / 2.0
}

// The angle that a spiral turns through in its last `distance` feet.
fn winding(inner: F64, distance: F64) -> F64 {
  hook = pi * inner / 2.0
  if distance < hook { return pi * distance / hook }
  radius = (inner * inner + layer_gap * (distance - hook) / pi).sqrt()
  pi + tau * (radius - inner) / layer_gap
}

// Going backwards, the sleeper and the stroke are both reversed, and those cancel out.
fn letter_direction(letter: Letter, heading: Heading, along: F64) -> F64 {
  middle = if writes_backwards(heading) { F64(letter.feet()) - along } else { along }
  letter.direction(middle - link_feet / 2.0, middle + link_feet / 2.0)
}

fn can_hold_sleeper(flourish: Flourish) -> Bool {
  flourish.shape is :coil(_) and flourish.feet >= winding_feet
}

// A roll or a letter that has been robbed stops short, while a tuck or a coil is pulled tighter.
fn flourish_links(flourish: Flourish, is_newest: Bool) -> List<F64> {
  claim result.size == flourish.feet * links_per_foot

  ahead = F64(flourish.heading).to_radians()
  length = F64(flourish.feet)
  inner = if is_newest and can_hold_sleeper(flourish) { hollow_radius } else { layer_gap }
  links(
    flourish.feet,
    along => ahead + match flourish.shape {
      :roll(degrees, over) => F64(degrees).to_radians() * along / F64(over)
      :coil(side) => F64(side.sign) * coil_direction(length, inner, along)
      :tuck => tuck_direction(length, along)
      :letter(letter) => letter_direction(letter, flourish.heading, along)
    },
  )
}

// What each foot of a drawing is part of, from its oldest end.
spec fn by_foot(flourishes: [Flourish]) -> [(Shape, Heading)] {
  flourishes.flat_map(each => List.filled(each.feet, (each.shape, each.heading)))
}

spec fn without_coils(flourishes: [Flourish]) -> [Flourish] {
  flourishes.filter(each => each.shape is not :coil(_))
}

// A sleeper who coils the same way again adds to the one spiral.
fn joined_coils(flourishes: [Flourish]) -> List<Flourish> {
  claim result.sum(each => each.feet) == flourishes.sum(each => each.feet)

  // No foot changes its place or its shape, and only coils are joined.
  claim by_foot(result) == by_foot(flourishes)
  claim without_coils(result) == without_coils(flourishes)

  var joined = List<Flourish>()
  for at, next in flourishes {
    invariant without_coils(joined) == without_coils(flourishes[..at])

    var feet: Int = next.feet
    if next.shape is :coil(_)
        and joined.last() is some(last)
        and (last.shape, last.heading) == (next.shape, next.heading) {
      feet += last.feet
      _ = joined.pop()
    }

    joined.push(Flourish { ..next, feet })
  }

  joined
}

fn drawing_links(flourishes: [Flourish]) -> List<F64> {
  claim result.size == flourishes.sum(each => each.feet) * links_per_foot

  // Each flourish begins where those before it end.
  claim every at, flourish in flourishes {
    start = flourishes[..at].sum(each => each.feet) * links_per_foot
    identical(
      result[start..start + flourish.feet * links_per_foot],
      flourish_links(flourish, at == flourishes.size - 1),
    )
  }

  var directions = List<F64>()
  for at, flourish in flourishes {
    directions.append(flourish_links(flourish, at == flourishes.size - 1))
  }

  directions
}

// The slack lies from left to right in upright folds, with half a fold at each end.
fn slack_links(feet: Size) -> List<F64> {
  claim result.size == feet * links_per_foot

  length = F64(feet)

  // An odd number of folds is symmetrical, and so ends as high as it began.
  fold_length = length / (2.0 * (length / 12.0).sqrt().floor() + 1.0)
  links(feet, along => {
    fold = (along / fold_length).round()
    start = max((fold - 0.5) * fold_length, 0.0)
    end = min((fold + 0.5) * fold_length, length)
    steepness = (min(along - start, end - along) / (layer_gap / 2.0)).clamp(0.0, pi / 2.0)
    steepness * (pi * fold).cos()
  })
}

// One end of the blanket. A sleeper who `is_wound` is at the centre of a spiral or a rosette.
pub data End { at: Point, outward: Point, is_wound: Bool }

// `joints` has the ends of all the links, from the left sleeper to the right one.
pub data Layout { joints: List<Point>, left: End, right: End }

pub fn Layout.end(self, side: Side) -> End {
  if side == :left { @left } else { @right }
}

fn End.new(at: Point, neighbour: Point, flourishes: [Flourish]) -> End {
  is_in_spiral = flourishes.last() is some(newest) and can_hold_sleeper(newest)
  is_in_rosette = flourishes.last_items(3).count(each => each.shape == :tuck) == 3
  End { at, outward: at - neighbour, is_wound: is_in_spiral or is_in_rosette }
}

// The far end of a link that begins at `joint`.
fn next_joint(joint: Point, direction: F64) -> Point {
  joint + vec2(direction.cos(), direction.sin()).scale(link_feet)
}

// Whether the link that begins at this joint points in this direction.
spec fn is_link(joints: [Point], at: Int, direction: F64) -> Bool {
  0 <= at < joints.size - 1 and identical(joints[at + 1], next_joint(joints[at], direction))
}

pub fn lay_out(blanket: Blanket) -> Layout {
  // Every foot of the blanket is laid, whoever has it, and the sleepers are at its two ends.
  claim result.joints.size == blanket.length * links_per_foot + 1
  claim identical(result.left.at, result.joints[0])
  claim identical(result.right.at, result.joints[result.joints.size - 1])

  // The slack is in the middle. The left drawing runs back from its start, and the right one on
  // from its end.
  spec slack_start = blanket.left.total() * links_per_foot
  spec slack_end = slack_start + blanket.slack * links_per_foot
  claim every at, direction in drawing_links(joined_coils(blanket.left.flourishes)) {
    is_link(result.joints, slack_start - 1 - at, direction + pi)
  }

  claim every at, direction in slack_links(blanket.slack) {
    is_link(result.joints, slack_start + at, direction)
  }

  claim every at, direction in drawing_links(joined_coils(blanket.right.flourishes)) {
    is_link(result.joints, slack_end + at, direction)
  }

  left = joined_coils(blanket.left.flourishes)
  right = joined_coils(blanket.right.flourishes)
  var directions = drawing_links(left).reversed().map(direction => direction + pi)
  directions.append(slack_links(blanket.slack))
  directions.append(drawing_links(right))

  var joints: List<Point> = [vec2(0.0, 0.0)]
  for at, direction in directions {
    invariant joints.size == at + 1
    invariant every done in 0..at { is_link(joints, done, directions[done]) }

    joints.push(next_joint(joints[at], direction))
  }

  last = directions.size
  left_end = End(joints[0], joints[1], left)
  right_end = End(joints[last], joints[last - 1], right)
  Layout { joints, left: left_end, right: right_end }
}
