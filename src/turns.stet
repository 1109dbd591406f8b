// The turns of a night, written out as they're taken. What a `mirror` stands for depends on the
// turns before it, so a turn that has one is written out again in each round of a repeat.
import ./flourish { Side }
import ./movement { Movement, max_movements, too_many_movements }
import ./ringmaster { Mistake }
import ./routine { Routine, only_mirrors_reflect }

// What one line of the script tells a sleeper to do. In a repeat, one cue comes to several turns.
pub data Cue { line: Int, side: Side, routine: Routine }

// One taking of a cue, with its habits and mirrors written out. Copies share their movements.
pub data Turn { line: Int, side: Side, movements: Frozen<List<Movement>> }

const nothing_to_mirror = "There is nothing to mirror. The other artiste has yet to take a turn."

// Each turn so far, in order, with the cue that it came from.
pub type Turns { history: List<(Cue, Turn)> }
  // A cue without a mirror comes to the same turn in every round.
  claim every (cue, turn) in @history {
    if cue.routine.mirrors == 0 { is_true_turn(turn, cue, []) }
  }

pub fn Turns.new() -> Turns { Turns { history: [] } }

pub fn Turns.count(self) -> Size { @history.size }

pub fn Turns.list(self) -> List<Turn> {
  claim result == @taken()

  @history.map(((_, turn)) => copy turn)
}

// Writes out a cue as the next turn.
pub fn Turns.take_cue(edit self, cue: Cue) {
  claim fails == is_refused(cue, (old self).taken())
  claim if succeeds { has_taken(@taken(), (old self).taken(), cue) }
  claim if fails mistake { mistake.line == cue.line }
  claim @count() == (old self).count() + if succeeds { 1 } else { 0 }
  claim every line in @cue_lines() { line == cue.line or (old self).cue_lines().has(line) }

  @history.push((cue, @write_out(cue)))
}

// Takes the cue of an earlier turn once more. Only one with a mirror has to be written out again.
pub fn Turns.take_again(edit self, earlier: Size) {
  spec cue_again = (old @history)[earlier].0
  claim fails == is_refused(cue_again, (old self).taken())
  claim if succeeds { has_taken(@taken(), (old self).taken(), cue_again) }
  claim if fails mistake { mistake.line == (old self).cue_lines()[earlier] }
  claim @count() == (old self).count() + if succeeds { 1 } else { 0 }
  claim every line in @cue_lines() { (old self).cue_lines().has(line) }

  (cue, turn) = @history[earlier]
  proof only_mirrors_reflect(cue.routine, reflection_for(cue.side, @taken()) else [])
  if cue.routine.mirrors > 0 { @take_cue(cue) } else { @history.push((cue, turn)) }
}

// What a cue comes to if it's taken next.
fn Turns.write_out(self, cue: Cue) -> Turn {
  claim if is_refused(cue, @taken()) {
    fails
  } else {
    succeeds and is_true_turn(result, cue, @taken())
  }

  proof only_mirrors_reflect(cue.routine, reflection_for(cue.side, @taken()) else [])
  var reflection = List<Movement>()
  if cue.routine.mirrors > 0 {
    (_, copied) = @history.last_where(((_, turn)) => turn.side == cue.side.other())
      else fail Mistake { line: cue.line, complaint: nothing_to_mirror }
    reflection = copied.movements.map(movement => movement.mirrored())
    if cue.routine.size_with(reflection) > max_movements {
      fail Mistake { line: cue.line, complaint: too_many_movements(is_mirrored: true) }
    }
  }

  Turn { line: cue.line, side: cue.side, movements: Frozen.of(cue.routine.written_out(reflection)) }
}

// The turns that have been taken, in order.
pub spec fn Turns.taken(self) -> [Turn] { @history.map(((_, turn)) => turn) }

pub spec fn Turns.cue_lines(self) -> [Int] { @history.map(((cue, _)) => cue.line) }

// What a mirror stands for after the `earlier` turns, if the other sleeper took any of them.
spec fn reflection_for(side: Side, earlier: [Turn]) -> [Movement]? {
  latest = try earlier.last_where(turn => turn.side != side)
  latest.movements.map(movement => movement.mirrored())
}

// Whether a cue comes to this turn, when it's taken after the `earlier` ones.
spec fn is_true_turn(turn: Turn, cue: Cue, earlier: [Turn]) -> Bool {
  turn.line == cue.line
    and turn.side == cue.side
    and turn.movements == cue.routine.spelled(reflection_for(cue.side, earlier) else [])
}

// Whether `after` is `before` and then the turn that this cue comes to.
spec fn has_taken(after: [Turn], before: [Turn], cue: Cue) -> Bool {
  after.last() is some(turn) and after == before + [turn] and is_true_turn(turn, cue, before)
}

// Whether a cue has nothing to mirror, or would be too long with what it mirrors.
spec fn is_refused(cue: Cue, earlier: [Turn]) -> Bool {
  cue.routine.mirrors > 0 and match reflection_for(cue.side, earlier) {
    some(reflection) => cue.routine.size + cue.routine.mirrors * (reflection.size - 1) > 10_000
    none => true
  }
}
