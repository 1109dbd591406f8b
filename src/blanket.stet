// Who has how much of the blanket. From one end to the other it runs through the left sleeper's
// drawing, newest flourish first, then the slack, and then the right sleeper's, oldest first.
import ./flourish { Angle, Feet, Flourish, Heading, Shape, Side, turned }

// One sleeper's flourishes, oldest first, and the way that the next will go.
pub data Drawing { flourishes: List<Flourish> = [], facing: Heading }

pub spec fn Drawing.total(self) -> Int { @flourishes.sum(each => each.feet) }

pub fn Drawing.feet(self) -> Int {
  claim result == @total()

  @flourishes.sum(each => each.feet)
}

// Whether `after` is `before` with blanket taken from the newest end alone: all but the last of
// its flourishes are untouched, and that one is at most shorter.
pub spec fn is_remnant(after: [Flourish], before: [Flourish]) -> Bool {
  after.size <= before.size and every at in 0..after.size {
    after[at].shape == before[at].shape
      and after[at].heading == before[at].heading
      and after[at].feet <= before[at].feet
      and (at == after.size - 1 or after[at].feet == before[at].feet)
  }
}

// Whether all that `after` has gained on `before` is in one new flourish of this shape, which sets
// off the way that the sleeper faced, and turns them by its bend. With no gain, nothing changes.
pub spec fn is_extended(after: Drawing, before: Drawing, shape: Shape) -> Bool {
  if after.total() == before.total() { return after == before }
  newest = after.flourishes.last() else return false
  after.flourishes == before.flourishes + [newest]
    and newest.shape == shape
    and newest.heading == before.facing
    and newest.feet == after.total() - before.total()
    and after.facing == (before.facing + newest.bend()).floor_mod(360)
}

// Pulls out up to `wanted` feet, and returns how many there were.
fn Drawing.unravel(edit self, wanted: Size) -> Size {
  claim result == min(wanted, old @total())
  claim @total() == old @total() - result
  claim is_remnant(@flourishes, old @flourishes)
  claim if wanted == 0 { self == old self }

  var owed = wanted
  while owed > 0 {
    invariant 0 <= owed <= wanted and @total() - owed == old @total() - wanted

    newest = @flourishes.pop() else break
    if newest.feet <= owed {
      owed -= newest.feet
      @facing = newest.heading
    } else {
      remnant = Flourish { ..newest, feet: newest.feet - owed }
      owed = 0
      @facing = turned(@facing, remnant.bend() - newest.bend())
      @flourishes.push(remnant)
    }
  }

  wanted - owed
}

fn Drawing.extend(edit self, shape: Shape, feet: Feet) {
  newest = Flourish { shape, heading: @facing, feet }
  @facing = turned(@facing, newest.bend())
  @flourishes.push(newest)
}

pub type Blanket {
  pub readonly length: Feet,
  pub readonly slack: Size,
  pub readonly left: Drawing,
  pub readonly right: Drawing,
}
  // The blanket always keeps its length.
  claim @left.total() + @slack + @right.total() == @length

// The sleepers begin back to back.
pub fn Blanket.new(length: Feet) -> Blanket {
  claim result.length == length and result.slack == length
  claim result.left == Drawing { facing: 180 } and result.right == Drawing { facing: 0 }

  Blanket { length, slack: length, left: Drawing { facing: 180 }, right: Drawing { facing: 0 } }
}

pub fn Blanket.drawing(self, side: Side) -> read Drawing {
  if side == :left { @left } else { @right }
}

// How the blanket is divided, in feet.
pub data Shares { left: Int, right: Int, slack: Int }

pub fn Shares.held_by(self, side: Side) -> Int {
  if side == :left { @left } else { @right }
}

pub fn Blanket.shares(self) -> Shares {
  claim result.left == @left.total() and result.right == @right.total() and result.slack == @slack

  Shares { left: @left.feet(), right: @right.feet(), slack: @slack }
}

// Turns a sleeper on the spot.
pub fn Blanket.kick(edit self, side: Side, degrees: Angle) {
  claim @length == old @length and @slack == old @slack
  claim @left.flourishes == old @left.flourishes and @right.flourishes == old @right.flourishes
  claim @drawing(side).facing == ((old self).drawing(side).facing + degrees).floor_mod(360)
  claim @drawing(side.other()) == (old self).drawing(side.other())

  match side {
    :left => @left.facing = turned(@left.facing, degrees)
    :right => @right.facing = turned(@right.facing, degrees)
  }
}

// Lays out a flourish from the slack, and then from the other's drawing. It comes up short if both
// run out.
pub fn Blanket.draw(edit self, side: Side, shape: Shape, feet: Feet) {
  claim @length == old @length

  // The slack goes first, and the sleeper gets all that they asked for, or else the whole blanket.
  claim @slack == max(old @slack - feet, 0)
  claim @drawing(side).total() == min((old self).drawing(side).total() + feet, @length)

  // Nobody is robbed while there's slack, and then they lose their newest flourishes first.
  claim if feet <= old @slack { @drawing(side.other()) == (old self).drawing(side.other()) }
  claim is_remnant(@drawing(side.other()).flourishes, (old self).drawing(side.other()).flourishes)

  // Nobody spoils their own drawing.
  claim every at, earlier in (old self).drawing(side).flourishes {
    @drawing(side).flourishes.get(at) == earlier
  }

  // What they gain is one new flourish, of the shape that they asked for.
  claim is_extended(@drawing(side), (old self).drawing(side), shape)

  spare = min(feet, @slack)
  @slack -= spare
  edit victim = if side == :left { @right } else { @left }
  gained = spare + victim.unravel(feet - spare)
  edit own = if side == :left { @left } else { @right }
  if gained > 0 { own.extend(shape, gained) }
}
