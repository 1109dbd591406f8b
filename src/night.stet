// Performs a script, and keeps a record of its turns and thefts.
import ./blanket { Blanket, Drawing, Shares, is_extended, is_remnant }
import ./flourish { Flourish, Shape, Side, writes_backwards }
import ./movement { Movement }
import ./script { Script }
import ./time_of_night { Minute, dawn }
import ./turns { Turn }

// The flourishes that were pulled right out, newest first, and then one that was only shortened.
pub data Goods { whole: List<Shape>, part: Shape? }

// All that one turn took from the other sleeper. `minute` is how long after bedtime it began.
pub data Theft { minute: Int, thief: Side, feet: Int, goods: Goods }

// A turn that was taken, and the shares after it.
pub data Entry { minute: Minute, turn: Turn, gained: Int, shares: Shares }

// The night as it stands at `minute`.
pub data Record { minute: Minute, blanket: Blanket, entries: List<Entry>, thefts: List<Theft> }

// The earliest turn after which a sleeper's share was greatest, if they ever held any.
pub fn Record.finest_hour(self, side: Side) -> Entry? {
  claim (result is none) == every entry in @entries { entry.shares.held_by(side) <= 0 }
  claim if result is some(finest) {
    (every entry in @entries { entry.shares.held_by(side) <= finest.shares.held_by(side) })
      and @entries.first_where(entry => entry.shares.held_by(side) == finest.shares.held_by(side))
        == finest
  }

  finest = try @entries.max_by(entry => entry.shares.held_by(side))
  if finest.shares.held_by(side) > 0 { finest } else { none }
}

// Whether the goods are just what has gone from a drawing: every flourish that's missing, and the
// one that's shorter than it was. The rest are as they were.
spec fn is_inventory(goods: Goods, before: [Flourish], after: [Flourish]) -> Bool {
  opaque

  kept = after.size
  is_remnant(after, before)
    and goods.whole.size == before.size - kept
    and (every at, shape in goods.whole { shape == before[before.size - 1 - at].shape })
    and match goods.part {
      some(shape) => kept > 0
        and after[kept - 1].feet < before[kept - 1].feet
        and shape == before[kept - 1].shape
      none => after == before[..kept]
    }
}

fn missing_goods(before: [Flourish], after: [Flourish]) -> Goods {
  proved require is_remnant(after, before)
  claim is_inventory(result, before, after)

  whole = before[after.size..].reversed().map(each => each.shape)
  if after.last() is some(last) and last.feet < before[after.size - 1].feet {
    return Goods { whole, part: last.shape }
  }

  Goods { whole, part: none }
}

// Whether a sleeper got these feet, or else the whole blanket, in one new flourish of this shape.
spec fn has_drawn(after: Blanket, before: Blanket, side: Side, shape: Shape, feet: Int) -> Bool {
  after.drawing(side).total() == min(before.drawing(side).total() + feet, before.length)
    and is_extended(after.drawing(side), before.drawing(side), shape)
}

fn make_movement(edit blanket: Blanket, side: Side, movement: Movement) {
  // The sleeper does just what the script says.
  spec own = (old blanket).drawing(side)
  claim match movement {
    :draw(shape, feet) => has_drawn(blanket, old blanket, side, shape, feet)
    :write(forwards, backwards) => {
      letter = if 90 < own.facing < 270 { backwards } else { forwards }
      has_drawn(blanket, old blanket, side, :letter(letter), letter.feet())
    }
    :kick(degrees) => blanket.drawing(side)
      == Drawing { ..own, facing: (own.facing + degrees).floor_mod(360) }
    :snore => blanket == old blanket
  }

  match movement {
    :draw(shape, feet) => blanket.draw(side, shape, feet)
    :write(forwards, backwards) => {
      letter = if writes_backwards(blanket.drawing(side).facing) { backwards } else { forwards }
      blanket.draw(side, :letter(letter), letter.feet())
    }
    :kick(degrees) => blanket.kick(side, degrees)
    :snore => {}
  }
}

// Only claims use this. To them it's none if the movement never finishes.
fn after_movement(take blanket: Blanket, side: Side, movement: Movement) -> Blanket? {
  make_movement(edit blanket, side, movement)
  blanket
}

spec fn after_movements(blanket: Blanket, side: Side, movements: [Movement]) -> Blanket? {
  opaque

  last = movements.last() else return blanket
  after_movement(try after_movements(blanket, side, movements[..movements.size - 1]), side, last)
}

fn take_turn(edit blanket: Blanket, turn: Turn, minute: Int) -> Theft? {
  claim after_movements(old blanket, turn.side, turn.movements) == blanket
  claim blanket.length == old blanket.length and blanket.slack <= old blanket.slack

  // A theft is recorded just when the other sleeper has lost something, and for what they lost.
  claim (old blanket).drawing(turn.side.other()).total()
    == blanket.drawing(turn.side.other()).total() + (result?.feet else 0)
  claim if result is some(theft) {
    theft.feet > 0 and theft.thief == turn.side and blanket.slack == 0
  }

  // It's dated as it was told to be, and its goods are the ones that were lost.
  claim if result is some(theft) {
    theft.minute == minute
      and is_inventory(
        theft.goods,
        (old blanket).drawing(turn.side.other()).flourishes,
        blanket.drawing(turn.side.other()).flourishes,
      )
  }

  // Nobody is accused of stealing nothing.
  claim if result is some(theft) {
    not theft.goods.whole.is_empty() or theft.goods.part is not none
  }

  before = copy blanket.drawing(turn.side.other())
  for at, movement in turn.movements {
    invariant after_movements(old blanket, turn.side, turn.movements[..at]) == blanket
    invariant blanket.drawing(turn.side.other()).total() <= before.total()
    invariant blanket.slack == 0 or blanket.drawing(turn.side.other()).total() == before.total()
    invariant is_remnant(blanket.drawing(turn.side.other()).flourishes, before.flourishes)

    make_movement(edit blanket, turn.side, movement)
  }

  after = blanket.drawing(turn.side.other())
  lost = before.feet() - after.feet()
  if lost == 0 { return none }
  goods = missing_goods(before.flourishes, after.flourishes)
  Theft { minute, thief: turn.side, feet: lost, goods }
}

// The blanket once this many turns have been taken.
spec fn after_turns(script: Script, taken: Int) -> Blanket? {
  if taken <= 0 { return Blanket(script.length) }
  turn = try script.turns.get(taken - 1)
  after_movements(try after_turns(script, taken - 1), turn.side, turn.movements)
}

// What the sleeper who lies still has before a turn and after it. `taken` turns came earlier.
spec fn victim_around(script: Script, taken: Int) -> (Drawing, Drawing)? {
  victim = (try script.turns.get(taken)).side.other()
  (before, after) = (try after_turns(script, taken), try after_turns(script, taken + 1))
  (before.drawing(victim), after.drawing(victim))
}

spec fn is_robbery(script: Script, taken: Int) -> Bool {
  victim_around(script, taken) is some((before, after)) and after.total() != before.total()
}

spec fn is_true_record(theft: Theft, script: Script, taken: Int) -> Bool {
  victim_around(script, taken) is some((before, after))
    and theft.minute == taken * script.pace
    and theft.thief == script.turns.get(taken)?.side
    and theft.feet == before.total() - after.total()
    and is_inventory(theft.goods, before.flourishes, after.flourishes)
}

// Whether there's one theft for each robbery among the first `taken` turns, in order, and no other.
spec fn is_full_record(thefts: [Theft], script: Script, taken: Int) -> Bool {
  opaque

  robberies = range_list(0, taken).filter(turn => is_robbery(script, turn))
  thefts.size == robberies.size
    and every at, theft in thefts { is_true_record(theft, script, robberies[at]) }
}

proof fn record_grows(thefts: [Theft], theft: Theft?, script: Script, taken: Int) {
  require taken >= 0 and is_full_record(thefts, script, taken)
  require is_robbery(script, taken) == (theft is not none)
  require if theft is some(new) { is_true_record(new, script, taken) }
  claim if theft is some(new) {
    is_full_record(thefts + [new], script, taken + 1)
  } else {
    is_full_record(thefts, script, taken + 1)
  }
}

spec fn is_true_entry(entry: Entry, script: Script, taken: Int) -> Bool {
  opaque

  script.turns.get(taken) is some(turn)
    and after_turns(script, taken) is some(before)
    and after_turns(script, taken + 1) is some(after)
    and entry.minute == taken * script.pace
    and entry.turn == turn
    and entry.gained == after.drawing(turn.side).total() - before.drawing(turn.side).total()
    and entry.shares.left == after.left.total()
    and entry.shares.right == after.right.total()
    and entry.shares.slack == after.slack
}

// What the left sleeper is said to have stolen, less what the right one is.
spec fn net_takings(thefts: [Theft]) -> Int {
  thefts.sum(theft => if theft.thief == :left { theft.feet } else { -theft.feet })
}

// Brings the shares up to date after a turn that left this much slack, and returns what was gained.
// Measuring both drawings again would slow a full night by a fifth.
fn tally(edit shares: Shares, side: Side, slack: Size, stolen: Int) -> Int {
  gained = shares.slack - slack + stolen
  shares = match side {
    :left => Shares { left: shares.left + gained, right: shares.right - stolen, slack }
    :right => Shares { left: shares.left - stolen, right: shares.right + gained, slack }
  }

  gained
}

// How many of the script's turns count at this time.
fn turns_begun(script: Script, minute: Minute) -> Size {
  claim result <= script.turns.size
  claim every taken in 0..script.turns.size { (taken < result) == (taken * script.pace <= minute) }

  min(minute / script.pace + 1, script.turns.size)
}

// Takes the turns that begin at or before `minute`, each of them whole.
pub fn perform(script: Script, minute: Minute = dawn) -> Record {
  claim result.minute == minute and result.blanket.length == script.length

  // The blanket is what every movement of those turns comes to, and the record is true to it.
  claim after_turns(script, turns_begun(script, minute)) == result.blanket
  claim is_full_record(result.thefts, script, turns_begun(script, minute))
  claim result.entries.size == turns_begun(script, minute)
  claim every taken, entry in result.entries { is_true_entry(entry, script, taken) }

  // No turn leaves more or less blanket than there was at bedtime.
  claim every entry in result.entries {
    entry.shares.left + entry.shares.slack + entry.shares.right == script.length
  }

  // Nobody is accused while there's blanket to spare.
  claim result.blanket.slack == 0 or result.thefts.is_empty()

  // Nobody is said to have got away with more than they hold.
  claim -result.blanket.right.total() <= net_takings(result.thefts) <= result.blanket.left.total()

  var blanket = Blanket(script.length), entries = List<Entry>(), thefts = List<Theft>()
  var shares = blanket.shares()
  for taken, turn in script.turns[..turns_begun(script, minute)] {
    // The record so far is true to the turns so far.
    invariant after_turns(script, taken) == blanket
    invariant is_full_record(thefts, script, taken)
    invariant every at, entry in entries { is_true_entry(entry, script, at) }
    invariant blanket.slack == 0 or thefts.is_empty()
    invariant blanket.length == script.length
    invariant -blanket.right.total() <= net_takings(thefts) <= blanket.left.total()
    invariant shares.left == blanket.left.total() and shares.right == blanket.right.total()
    invariant shares.slack == blanket.slack

    outcome = take_turn(edit blanket, turn, taken * script.pace)
    prove after_turns(script, taken + 1) == blanket
    proof record_grows(thefts, outcome, script, taken)
    gained = tally(edit shares, turn.side, blanket.slack, stolen: outcome?.feet else 0)
    entries.push(Entry { minute: taken * script.pace, turn, gained, shares })
    if outcome is some(theft) { thefts.push(theft) }
  }

  Record { minute, blanket, entries, thefts }
}

proof fn later_turns_dont_matter(script: Script, stopped: Script, taken: Int) {
  require stopped.length == script.length
  require 0 <= taken <= stopped.turns.size <= script.turns.size
  require stopped.turns == script.turns[..stopped.turns.size]
  claim after_turns(stopped, taken) == after_turns(script, taken)

  if taken > 0 { later_turns_dont_matter(script, stopped, taken - 1) }
}

// At any moment, the blanket is what the script would leave at dawn if its turns stopped there.
pub proof fn looking_changes_nothing(script: Script, stopped: Script, minute: Minute) {
  require stopped.length == script.length and stopped.pace == script.pace
  require stopped.turns == script.turns[..turns_begun(script, minute)]
  claim if perform(script, minute) returns shown and perform(stopped, dawn) returns left {
    shown.blanket == left.blanket
  }

  later_turns_dont_matter(script, stopped, stopped.turns.size)
}
