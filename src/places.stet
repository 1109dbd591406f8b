// Where the two sleepers lie, once the blanket has been laid out. The table `arrangement` has all
// the cases. Distances are in feet, and "first" is the sleeper who is named first.
import vectors { vec2 }
import ./artiste
import ./blanket { Blanket }
import ./flourish { Flourish }
import ./layout { End, Layout, Point, blanket_width, link_feet, links_per_foot }

// Where a sleeper's middle is. `away` is 1 if the blanket reaches them from the left, or else -1.
pub data Place { at: Point, away: F64 }

// How the blanket's ends lie.
type Ends =
  | abreast      // at one spot, or else level and in order if creep is left out
  | crept_past   // the same, but creep has crossed them by over half the blanket's width
  | in_order     // neither of those, with the first's end no further right than the second's
  | rolled_past  // neither of those, with the first's end further right

// How the sleepers would lie if each took their natural place.
type Fit = overlapping | first_on_left | first_on_right

type Arrangement =
  | natural       // each as if the other weren't there
  | back_to_back  // the first to the left of their own end, and the second to the right of theirs
  | reversed      // the first to the right of their own end, and the second to the left of theirs
  | changed_ends  // back to back, but each at the other's end

table arrangement(ends: Ends, fit: Fit) -> Arrangement {
  _                         | :first_on_left  => :natural
  :in_order or :rolled_past | :first_on_right => :natural
  :abreast or :in_order     | _               => :back_to_back
  :rolled_past              | _               => :reversed
  :crept_past               | _               => :changed_ends
}

// The first sleeper's place, and then the second's. `unit` is the feet to an artiste's unit.
pub fn choose(blanket: Blanket, laid: Layout, unit: F64) -> [Place; 2] {
  reach = artiste.reach * unit
  (first, second) = (natural_place(laid.left, reach), natural_place(laid.right, reach))
  (first_end, second_end) = (laid.left.at, laid.right.at)
  match arrangement(ends_of(blanket, laid), fit_of(first, second, unit)) {
    :natural => [first, second]
    :back_to_back => [left_of(first_end, reach), right_of(second_end, reach)]
    :reversed => [right_of(first_end, reach), left_of(second_end, reach)]
    :changed_ends => [left_of(second_end, reach), right_of(first_end, reach)]
  }
}

fn left_of(end: Point, reach: F64) -> Place { Place { at: end - vec2(reach, 0.0), away: -1.0 } }
fn right_of(end: Point, reach: F64) -> Place { Place { at: end + vec2(reach, 0.0), away: 1.0 } }

// A sleeper who is wound lies on their end, and any other just beyond it.
fn natural_place(end: End, reach: F64) -> Place {
  beyond = if end.outward.x < 0.0 { left_of(end.at, reach) } else { right_of(end.at, reach) }
  if end.is_wound { Place { ..beyond, at: end.at } } else { beyond }
}

fn fit_of(first: Place, second: Place, unit: F64) -> Fit {
  gap = (first.at - second.at).abs()
  if gap.x < 2.0 * artiste.reach * unit and gap.y < artiste.height * unit { return :overlapping }
  if first.at.x < second.at.x { :first_on_left } else { :first_on_right }
}

// Rolls of whole feet and degrees seldom meet exactly, so ends this close are at the same spot.
const same_spot = link_feet / 2.0

fn ends_of(blanket: Blanket, laid: Layout) -> Ends {
  drawn = laid.right.at - laid.left.at
  meant = drawn - creep(blanket, laid.joints)
  if drawn.length() < same_spot or (meant.y.abs() < same_spot and meant.x > -same_spot) {
    return if drawn.x < -blanket_width / 2.0 { :crept_past } else { :abreast }
  }

  if drawn.x < 0.0 { :rolled_past } else { :in_order }
}

// How much of the way from the first's end to the second's is only due to tucks. A tuck is meant to
// go nowhere, but its straight links end a little to one side of its start, and thousands of tucks
// can add up to hundreds of feet.
fn creep(blanket: Blanket, joints: [Point]) -> Point {
  right_start = (blanket.left.feet() + blanket.slack) * links_per_foot
  creep_along(joints, blanket.left.flourishes.reversed())
    + creep_along(joints[right_start..], blanket.right.flourishes)
}

// The flourishes are in the order of the `joints`.
fn creep_along(joints: [Point], flourishes: [Flourish]) -> Point {
  var total: Point = vec2(0.0, 0.0), start = 0
  for flourish in flourishes {
    end = start + flourish.feet * links_per_foot
    if flourish.shape == :tuck { total += joints[end] - joints[start] }
    start = end
  }

  total
}
