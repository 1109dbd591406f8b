import ./blanket { Drawing }
import ./flourish { Angle, Side }
import ./picture { covered, frozen, picture_of, read_picture, wound }
import ./samples { SomeFeet, Tosses, tossed }

// How far to the right of the second sleeper's end the first's has crept, or 0 if it isn't there or
// it took more than creep. This goes a foot at a time, and shares nothing with `ends_of`.
fn crossed_by_creep(blanket: Blanket) -> F64 {
  joints = layout.lay_out(blanket).joints
  is_tucked = tucked_feet(blanket.left).reversed()
    + List.filled(blanket.slack, false)
    + tucked_feet(blanket.right)
  var without_tucks: Point = vec2(0.0, 0.0)
  for foot, is_tuck in is_tucked {
    if not is_tuck { without_tucks += joints[4 * foot + 4] - joints[4 * foot] }
  }

  span = joints[joints.size - 1] - joints[0]
  would_be_level_and_in_order = without_tucks.y.abs() < 0.125 and without_tucks.x > -0.125
  if span.length() < 0.125 or would_be_level_and_in_order { max(-span.x, 0.0) } else { 0.0 }
}

// Whether each foot of a drawing is in a tuck, from its oldest end.
fn tucked_feet(drawing: Drawing) -> List<Bool> {
  drawing.flourishes.flat_map(each => List.filled(each.feet, each.shape == :tuck))
}

// Only then do the sleepers change ends.
fn has_crept_past(blanket: Blanket) -> Bool { crossed_by_creep(blanket) > 1.2 }

test "each sleeper holds their end, and neither hides the other" (length: SomeFeet, steps: Tosses) {
  blanket = tossed(length, steps)
  laid = layout.lay_out(blanket)
  [left, right] = choose(blanket, laid, 0.1)
  first: Side = if has_crept_past(blanket) { :right } else { :left }
  (left_end, right_end) = (laid.end(first).at, laid.end(first.other()).at)
  expect (left.at - left_end).length() < 4.41 and (right.at - right_end).length() < 4.41

  // Two who are abreast keep their sides, and so lie closer by as much as their ends have crossed.
  crossed = if first == :left { crossed_by_creep(blanket) } else { 0.0 }
  gap = (left.at - right.at).abs()
  expect gap.x > 8.79 - crossed or gap.y > 21.99
}

test "the colder sleeper is at the colder end, and the whole blanket is in view" (
  length: SomeFeet,
  steps: Tosses,
) {
  blanket = tossed(length, steps)
  var lead = blanket.left.feet() - blanket.right.feet()
  if has_crept_past(blanket) { lead = -lead }
  picture = read_picture(blanket)
  expect picture.shows(
    if lead < 0 { "cold" } else { "snug" },
    if lead > 0 { "cold" } else { "snug" },
  )
  for point in picture.blanket + picture.figures.map(figure => figure.at) {
    from_middle = (point + picture.shift).scale(picture.zoom).abs()
    expect from_middle.x < 390.0 and from_middle.y < 275.0
  }
}

test "a rosette leaves each sleeper on their own side" {
  (petals, feet) = (each(6, 3, 4, 5, 8), each(40, 41))
  rosette = "habit petal: tuck {feet}, kick left {360 / petals}\nAnn: petal {petals} times"
  expect picture_of(petals * feet, rosette).line_up() == [wound, frozen]
  expect picture_of(petals * feet, rosette.replace("Ann", "Bob")).line_up() == [frozen, wound]
}

test "one tuck leaves each sleeper on their own side, whichever way it points" {
  turn = "kick left {30 * each(0..12)}, tuck 40"
  expect picture_of(40, "Ann: {turn}").line_up() == [covered, frozen]
  expect picture_of(40, "Bob: {turn}").line_up() == [frozen, covered]
}

// Small tucks are the ones that close worst, and little or no slack leaves the ends closest.
type Small = Int where 1 <= it <= 8
type Count = Int where 1 <= it <= 60
type Spare = Int where -3 <= it <= 3
type Fidgets = List<(Side, Angle, Small, Count)> where it.size <= 4

test "after nothing but tucks and kicks, the first sleeper lies on the left" (
  fidgets: Fidgets,
  spare: Spare,
) {
  var blanket = Blanket(max(fidgets.sum(((_, _, feet, count)) => feet * count) + spare, 1))
  for (side, degrees, feet, count) in fidgets {
    blanket.kick(side, degrees)
    for _ in 0..count { blanket.draw(side, :tuck, feet) }
  }

  picture = read_picture(blanket)
  expect picture.has_first_on_left() and picture.shows("", "")
  expect picture.line_up()[0].starts_with("cold") == (blanket.left.feet() < blanket.right.feet())
}

test "small tucks don't carry one sleeper past the other, even across the slack" {
  turn = "{each("Ann", "Bob")}: kick left {45 * each(0..8)}, snore, tuck 2 400 times"
  picture = picture_of(800 + each(0, 3), turn)
  expect picture.has_first_on_left() and picture.shows("", "")

  // Neither hides the other. A pillow is 74 units wide, and a sleeper 220 high.
  gap = (picture.figures[1].at - picture.figures[0].at).abs()
  unit = picture.figures[0].scale.y
  expect gap.x > 74.0 * unit or gap.y > 220.0 * unit
}

test "the sleepers keep their own ends until tucks have crept by half the blanket's width" {
  count = each(28, 29)
  picture = picture_of(2 * count, "Bob: kick left 264, tuck 2 {count} times")
  expect picture.line_up() == [frozen, wound]
  expect if count == 28 { picture.shows(frozen, wound) } else { picture.shows(wound, frozen) }
}

test "a sleeper who has crept clear above or below the other may keep their own end" {
  picture = picture_of(2000, "Bob: kick right 4, tuck 2 1000 times")
  expect picture.blanket[0].x - picture.blanket[8000].x > 1.2
  expect picture.has_first_on_left() and picture.shows(frozen, wound)
}

test "when one end is directly above the other, each sleeper stays at their own" {
  turn = "kick {each("left", "right")} 90, roll 10"
  expect picture_of(10, "Ann: {turn}").shows(covered, frozen)
  expect picture_of(10, "Bob: {turn}").shows(frozen, covered)
}

// Ways to end up where one began, with N for any number of feet.
table Outing | words: Str {
  circle     | "roll N left 360"
  eight      | "roll N left 360, roll N right 360"
  and_back   | "roll N, kick left 180, roll N"
  triangle   | "roll N, kick right 120, roll N, kick right 120, roll N"
  flower     | "roll N, tuck N, kick left 180, roll N"
}

test "however the ends come back to one spot, the first sleeper lies on the left" (
  outings: [(Side, u8, Outing, Count); 2],
) {
  var turns = "", length = 0
  for (side, degrees, outing, feet) in outings {
    name = if side == :left { "Ann" } else { "Bob" }
    turns.add("{name}: kick left {degrees}, {outing.words.replace("N", "{feet}")}\n")
    length += outing.words.count("N") * feet
    picture = picture_of(length, turns)
    expect picture.has_first_on_left() and picture.shows("", "")
  }
}

test "ends that meet away from home, or as nearly as whole feet allow, are at one spot" {
  (feet, turns) = each(
    (80, "Ann: kick right 45, roll 20, kick right 90, roll 20\nBob: mirror"),
    (257, "Ann: kick left 90, roll 157 left 180, kick left 90, roll 100"),
    (257, "Ann: kick right 90, roll 157 left 180, kick left 90, roll 100"),
  )
  expect picture_of(feet, turns).has_first_on_left()
}

test "sleepers who have rolled past each other stay at their own ends" (
  side: Side,
  feet: SomeFeet,
  degrees: Angle,
  petal: SomeFeet?,
) {
  var blanket = Blanket(feet + (petal else 0))
  blanket.kick(side, 180)
  blanket.draw(side, :roll(0, feet), feet)
  blanket.kick(side, degrees)
  if petal is some(tucked) { blanket.draw(side, :tuck, tucked) }
  picture = read_picture(blanket)
  expect not picture.has_first_on_left() and picture.figures[0].holds(picture.blanket[0])
}
