// Performs a script, and keeps a record of its turns. The terms that the claims use are defined in
// night_spec.stet.
part night_spec

import ./blanket { Blanket, Drawing, Shares, is_extended, is_remnant }
import ./flourish { Flourish, Shape, Side, writes_backwards }
import ./movement { Movement }
import ./script { Script }
import ./time_of_night { Minute, dawn }
import ./turns { Turn }

// The flourishes that were pulled right out, newest first, and then one that was only shortened.
pub data Goods { whole: List<Shape>, part: Shape? }

// All that one turn took from the other sleeper.
pub data Theft { feet: Int, goods: Goods }

// A turn that began at `minute`, and the shares after it. What it `gained` includes any theft.
pub data Entry { minute: Minute, turn: Turn, gained: Int, theft: Theft?, shares: Shares }

// The night as it stands at `minute`.
pub data Record { minute: Minute, blanket: Blanket, entries: List<Entry> }

// Takes the turns that begin at or before `minute`, each of them whole.
pub fn perform(script: Script, minute: Minute = dawn) -> Record {
  claim result.minute == minute and result.blanket.length == script.length

  // The blanket is what every movement of those turns comes to, and the record is true to it.
  claim after_turns(script, turns_begun(script, minute)) == result.blanket
  claim result.entries.size == turns_begun(script, minute)
  claim every taken, entry in result.entries { is_true_entry(entry, script, taken) }

  // No turn leaves more or less blanket than there was at bedtime.
  claim every entry in result.entries {
    entry.shares.left + entry.shares.slack + entry.shares.right == script.length
  }

  // Nobody is accused while there's blanket to spare.
  claim result.blanket.slack == 0 or every entry in result.entries { entry.theft is none }

  // Nobody is said to have got away with more than they hold.
  claim -result.blanket.right.total() <= net_takings(result.entries) <= result.blanket.left.total()

  var blanket = Blanket(script.length), entries = List<Entry>()
  var shares = blanket.shares()
  for taken, turn in script.turns[..turns_begun(script, minute)] {
    // The blanket is what the turns so far come to, and the shares are its own.
    invariant after_turns(script, taken) == blanket
    invariant shares.left == blanket.left.total() and shares.right == blanket.right.total()
    invariant shares.slack == blanket.slack

    // The record so far is true to those turns.
    invariant every at, entry in entries { is_true_entry(entry, script, at) }
    invariant -blanket.right.total() <= net_takings(entries) <= blanket.left.total()

    theft = take_turn(edit blanket, turn)
    gained = tally(edit shares, turn.side, blanket.slack, stolen: theft?.feet else 0)
    entries.push(Entry { minute: taken * script.pace, turn, gained, theft, shares })
  }

  Record { minute, blanket, entries }
}

// Makes a turn's movements, and returns what they took from the other sleeper.
fn take_turn(edit blanket: Blanket, turn: Turn) -> Theft? {
  claim after_movements(old blanket, turn.side, turn.movements) == blanket
  claim blanket.length == old blanket.length and blanket.slack <= old blanket.slack

  // A theft is recorded just when the other sleeper has lost something, and for what they lost.
  claim (old blanket).drawing(turn.side.other()).total()
    == blanket.drawing(turn.side.other()).total() + (result?.feet else 0)
  claim if result is some(theft) { theft.feet > 0 and blanket.slack == 0 }

  // Its goods are the ones that were lost.
  claim if result is some(theft) {
    is_inventory(
      theft.goods,
      (old blanket).drawing(turn.side.other()).flourishes,
      blanket.drawing(turn.side.other()).flourishes,
    )
  }

  // Nobody is accused of stealing nothing.
  claim if result is some(theft) {
    not theft.goods.whole.is_empty() or theft.goods.part is not none
  }

  before = copy blanket.drawing(turn.side.other())
  for at, movement in turn.movements {
    invariant after_movements(old blanket, turn.side, turn.movements[..at]) == blanket
    invariant blanket.drawing(turn.side.other()).total() <= before.total()
    invariant blanket.slack == 0 or blanket.drawing(turn.side.other()).total() == before.total()
    invariant is_remnant(blanket.drawing(turn.side.other()).flourishes, before.flourishes)

    make_movement(edit blanket, turn.side, movement)
  }

  after = blanket.drawing(turn.side.other())
  lost = before.feet() - after.feet()
  if lost == 0 { return none }
  goods = missing_goods(before.flourishes, after.flourishes)
  Theft { feet: lost, goods }
}

fn make_movement(edit blanket: Blanket, side: Side, movement: Movement) {
  // The sleeper does just what the script says.
  spec own = (old blanket).drawing(side)
  claim match movement {
    :draw(shape, feet) => has_drawn(blanket, old blanket, side, shape, feet)
    :write(forwards, backwards) => {
      letter = if 90 < own.facing < 270 { backwards } else { forwards }
      has_drawn(blanket, old blanket, side, :letter(letter), letter.feet())
    }
    :kick(degrees) => blanket.drawing(side)
      == Drawing { ..own, facing: (own.facing + degrees).floor_mod(360) }
    :snore => blanket == old blanket
  }

  match movement {
    :draw(shape, feet) => blanket.draw(side, shape, feet)
    :write(forwards, backwards) => {
      letter = if writes_backwards(blanket.drawing(side).facing) { backwards } else { forwards }
      blanket.draw(side, :letter(letter), letter.feet())
    }
    :kick(degrees) => blanket.kick(side, degrees)
    :snore => {}
  }
}

fn missing_goods(before: [Flourish], after: [Flourish]) -> Goods {
  proved require is_remnant(after, before)
  claim is_inventory(result, before, after)

  whole = before[after.size..].reversed().map(each => each.shape)
  if after.last() is some(last) and last.feet < before[after.size - 1].feet {
    return Goods { whole, part: last.shape }
  }

  Goods { whole, part: none }
}

// Brings the shares up to date after a turn that left this much slack, and returns what was gained.
// Measuring both drawings again would slow a full night by a fifth.
fn tally(edit shares: Shares, side: Side, slack: Size, stolen: Int) -> Int {
  gained = shares.slack - slack + stolen
  shares = match side {
    :left => Shares { left: shares.left + gained, right: shares.right - stolen, slack }
    :right => Shares { left: shares.left - stolen, right: shares.right + gained, slack }
  }

  gained
}

// How many of the script's turns count at this time.
fn turns_begun(script: Script, minute: Minute) -> Size {
  claim result <= script.turns.size
  claim every taken in 0..script.turns.size { (taken < result) == (taken * script.pace <= minute) }

  min(minute / script.pace + 1, script.turns.size)
}

// The earliest turn after which a sleeper's share was greatest, if they ever held any.
pub fn Record.finest_hour(self, side: Side) -> read Entry? {
  claim (result is none) == every entry in @entries { entry.shares.held_by(side) <= 0 }
  claim if result is some(finest) {
    (every entry in @entries { entry.shares.held_by(side) <= finest.shares.held_by(side) })
      and @entries.first_where(entry => entry.shares.held_by(side) == finest.shares.held_by(side))
        == finest
  }

  finest = try @entries.max_by(entry => entry.shares.held_by(side))
  if finest.shares.held_by(side) > 0 { finest } else { none }
}
