// Performs a script, and keeps a record of the thefts.
import ./blanket { Blanket, Drawing, is_extended, is_remnant }
import ./flourish { Flourish, Shape, Side, writes_backwards }
import ./movement { Movement }
import ./script { Script, Turn }

// The flourishes that were pulled right out, newest first, and then one that was only shortened.
pub data Goods { whole: List<Shape>, part: Shape? }

// All that one turn took from the other sleeper. `minute` is how long after bedtime it began.
pub data Theft { minute: Int, thief: Side, feet: Int, goods: Goods }

pub data Dawn { blanket: Blanket, thefts: List<Theft> }

// Whether the goods are just what has gone from a drawing: every flourish that's missing, and the
// one that's shorter than it was. The rest are as they were.
spec fn is_inventory(goods: Goods, before: [Flourish], after: [Flourish]) -> Bool {
  kept = after.size
  is_remnant(after, before)
    and goods.whole.size == before.size - kept
    and (every at, shape in goods.whole { shape == before[before.size - 1 - at].shape })
    and match goods.part {
      some(shape) => kept > 0
        and after[kept - 1].feet < before[kept - 1].feet
        and shape == before[kept - 1].shape
      none => after == before[..kept]
    }
}

fn missing_goods(before: [Flourish], after: [Flourish]) -> Goods {
  proved require is_remnant(after, before)
  claim is_inventory(result, before, after)

  whole = before[after.size..].reversed().map(each => each.shape)
  if after.last() is some(last) and last.feet < before[after.size - 1].feet {
    return Goods { whole, part: last.shape }
  }

  Goods { whole, part: none }
}

// Whether a sleeper got these feet, or else the whole blanket, in one new flourish of this shape.
spec fn has_drawn(after: Blanket, before: Blanket, side: Side, shape: Shape, feet: Int) -> Bool {
  after.drawing(side).total() == min(before.drawing(side).total() + feet, before.length)
    and is_extended(after.drawing(side), before.drawing(side), shape)
}

fn make_movement(edit blanket: Blanket, side: Side, movement: Movement) {
  // The sleeper does just what the script says.
  spec own = (old blanket).drawing(side)
  claim match movement {
    :draw(shape, feet) => has_drawn(blanket, old blanket, side, shape, feet)
    :write(forwards, backwards) => {
      letter = if 90 < own.facing < 270 { backwards } else { forwards }
      has_drawn(blanket, old blanket, side, :letter(letter), letter.feet())
    }
    :kick(degrees) => blanket.drawing(side)
      == Drawing { ..own, facing: (own.facing + degrees).floor_mod(360) }
    :snore => blanket == old blanket
  }

  match movement {
    :draw(shape, feet) => blanket.draw(side, shape, feet)
    :write(forwards, backwards) => {
      letter = if writes_backwards(blanket.drawing(side).facing) { backwards } else { forwards }
      blanket.draw(side, :letter(letter), letter.feet())
    }
    :kick(degrees) => blanket.kick(side, degrees)
    :snore => {}
  }
}

fn take_turn(edit blanket: Blanket, turn: Turn, minute: Int) -> Theft? {
  claim blanket.length == old blanket.length

  // A theft is recorded just when the other sleeper has lost something, and for what they lost.
  claim (old blanket).drawing(turn.side.other()).total()
    == blanket.drawing(turn.side.other()).total() + (result?.feet else 0)
  claim if result is some(theft) {
    theft.feet > 0 and theft.thief == turn.side and blanket.slack == 0
  }

  // It's dated as it was told to be, and its goods are the ones that were lost.
  claim if result is some(theft) {
    theft.minute == minute
      and is_inventory(
        theft.goods,
        (old blanket).drawing(turn.side.other()).flourishes,
        blanket.drawing(turn.side.other()).flourishes,
      )
  }

  // Nobody is accused of stealing nothing.
  claim if result is some(theft) {
    not theft.goods.whole.is_empty() or theft.goods.part is not none
  }

  before = copy blanket.drawing(turn.side.other())
  for movement in turn.movements {
    invariant blanket.drawing(turn.side.other()).total() <= before.total()
    invariant blanket.slack == 0 or blanket.drawing(turn.side.other()).total() == before.total()
    invariant is_remnant(blanket.drawing(turn.side.other()).flourishes, before.flourishes)

    make_movement(edit blanket, turn.side, movement)
  }

  after = blanket.drawing(turn.side.other())
  lost = before.feet() - after.feet()
  if lost == 0 { return none }
  goods = missing_goods(before.flourishes, after.flourishes)
  Theft { minute, thief: turn.side, feet: lost, goods }
}

pub fn perform(script: Script) -> Dawn {
  claim result.blanket.length == script.length

  // Nobody is accused on a night that ends with blanket to spare.
  claim result.blanket.slack == 0 or result.thefts.is_empty()

  var blanket = Blanket(script.length), thefts = List<Theft>()
  for taken, position in script.order {
    theft = take_turn(edit blanket, script.turns[position], taken * script.pace) else continue
    thefts.push(theft)
  }

  Dawn { blanket, thefts }
}
