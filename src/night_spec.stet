// What the claims in night.stet mean, and the proof that looking never changes the night.
part of night

// The blanket once this many turns have been taken.
spec fn after_turns(script: Script, taken: Int) -> Blanket? {
  if taken <= 0 { return Blanket(script.length) }
  turn = try script.turns.get(taken - 1)
  after_movements(try after_turns(script, taken - 1), turn.side, turn.movements)
}

spec fn after_movements(blanket: Blanket, side: Side, movements: [Movement]) -> Blanket? {
  opaque

  last = movements.last() else return blanket
  after_movement(try after_movements(blanket, side, movements[..movements.size - 1]), side, last)
}

// Only claims use this. To them it's none if the movement never finishes.
fn after_movement(take blanket: Blanket, side: Side, movement: Movement) -> Blanket? {
  make_movement(edit blanket, side, movement)
  blanket
}

// Whether a sleeper got these feet, or else the whole blanket, in one new flourish of this shape.
spec fn has_drawn(after: Blanket, before: Blanket, side: Side, shape: Shape, feet: Int) -> Bool {
  after.drawing(side).total() == min(before.drawing(side).total() + feet, before.length)
    and is_extended(after.drawing(side), before.drawing(side), shape)
}

// Whether an entry is true to the turn that comes after `taken` others.
spec fn is_true_entry(entry: Entry, script: Script, taken: Int) -> Bool {
  opaque

  script.turns.get(taken) is some(turn)
    and after_turns(script, taken) is some(before)
    and after_turns(script, taken + 1) is some(after)
    and entry.minute == taken * script.pace
    and entry.turn == turn
    and entry.gained == after.drawing(turn.side).total() - before.drawing(turn.side).total()
    and is_true_theft(
      entry.theft,
      before.drawing(turn.side.other()),
      after.drawing(turn.side.other()),
    )
    and entry.shares.left == after.left.total()
    and entry.shares.right == after.right.total()
    and entry.shares.slack == after.slack
}

// Whether there's a theft just when the victim's drawing has changed in length, and for what went.
spec fn is_true_theft(recorded: Theft?, before: Drawing, after: Drawing) -> Bool {
  theft = recorded else return after.total() == before.total()
  after.total() != before.total()
    and theft.feet == before.total() - after.total()
    and is_inventory(theft.goods, before.flourishes, after.flourishes)
}

// Whether the goods are just what has gone from a drawing: every flourish that's missing, and the
// one that's shorter than it was. The rest are as they were.
spec fn is_inventory(goods: Goods, before: [Flourish], after: [Flourish]) -> Bool {
  opaque

  kept = after.size
  is_remnant(after, before)
    and goods.whole.size == before.size - kept
    and (every at, shape in goods.whole { shape == before[before.size - 1 - at].shape })
    and match goods.part {
      some(shape) => kept > 0
        and after[kept - 1].feet < before[kept - 1].feet
        and shape == before[kept - 1].shape
      none => after == before[..kept]
    }
}

// What the left sleeper is said to have stolen, less what the right one is.
spec fn net_takings(entries: [Entry]) -> Int {
  entries.sum(entry => {
    feet = entry.theft?.feet else 0
    if entry.turn.side == :left { feet } else { -feet }
  })
}

proof fn later_turns_dont_matter(script: Script, stopped: Script, taken: Int) {
  require stopped.length == script.length
  require 0 <= taken <= stopped.turns.size <= script.turns.size
  require stopped.turns == script.turns[..stopped.turns.size]
  claim after_turns(stopped, taken) == after_turns(script, taken)

  if taken > 0 { later_turns_dont_matter(script, stopped, taken - 1) }
}

// At any moment, the blanket is what the script would leave at dawn if its turns stopped there.
pub proof fn looking_changes_nothing(script: Script, stopped: Script, minute: Minute) {
  require stopped.length == script.length and stopped.pace == script.pace
  require stopped.turns == script.turns[..turns_begun(script, minute)]
  claim if perform(script, minute) returns shown and perform(stopped, dawn) returns left {
    shown.blanket == left.blanket
  }

  later_turns_dont_matter(script, stopped, stopped.turns.size)
}
