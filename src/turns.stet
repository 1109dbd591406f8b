// The turns of a night, written out as they're taken. What a `mirror` stands for depends on the
// turns before it, so a turn that has one is written out again in each round of a repeat.
import ./flourish { Side }
import ./movement { Movement, max_movements, too_many_movements }
import ./ringmaster { Mistake }
import ./routine { Routine, only_mirrors_reflect }

// A turn as the script has it. `line` is the number of the line that it's written on.
pub data Cue { line: Int, side: Side, routine: Routine }

// A cue, with its habits and mirrors written out.
pub data Turn { line: Int, side: Side, movements: List<Movement> }

const nothing_to_mirror = "There is nothing to mirror. The other artiste has yet to take a turn."

pub type Turns {
  pub readonly all: List<Turn>,
  pub readonly order: List<Size>,  // the position in `all` of each one that's taken
  cues: List<(Cue, Size)>,         // each with the position in `all` of its first round
}
  claim every position in @order { position < @all.size }
  claim every (_, first_round) in @cues { first_round < @all.size }

  // A cue without a mirror comes to the same turn in every round.
  claim every (cue, first_round) in @cues {
    if cue.routine.mirrors == 0 {
      @all.get(first_round) is some(turn) and is_true_turn(turn, cue, [])
    }
  }

pub fn Turns.new() -> Turns { Turns { all: [], order: [], cues: [] } }

// The position that the next cue will have.
pub fn Turns.cue_count(self) -> Size { @cues.size }

pub spec fn Turns.cue_lines(self) -> [Int] { @cues.map(((cue, _)) => cue.line) }

// The turns that have been taken, in order.
pub spec fn Turns.taken(self) -> [Turn] { @order.map(position => @all[position]) }

// What a mirror stands for after the `earlier` turns, if the other sleeper took any of them.
spec fn reflection_for(side: Side, earlier: [Turn]) -> [Movement]? {
  latest = try earlier.last_where(turn => turn.side != side)
  latest.movements.map(movement => movement.mirrored())
}

// Whether a cue comes to this turn, when it's taken after the `earlier` ones.
spec fn is_true_turn(turn: Turn, cue: Cue, earlier: [Turn]) -> Bool {
  turn.line == cue.line
    and turn.side == cue.side
    and turn.movements == cue.routine.spelled(reflection_for(cue.side, earlier) else [])
}

// Whether `after` is `before` and then the turn that this cue comes to.
spec fn has_taken(after: [Turn], before: [Turn], cue: Cue) -> Bool {
  after.last() is some(turn) and after == before + [turn] and is_true_turn(turn, cue, before)
}

// Whether a cue has nothing to mirror, or would be too long with what it mirrors.
spec fn is_refused(cue: Cue, earlier: [Turn]) -> Bool {
  cue.routine.mirrors > 0 and match reflection_for(cue.side, earlier) {
    some(reflection) => cue.routine.size + cue.routine.mirrors * (reflection.size - 1) > 10_000
    none => true
  }
}

fn Turns.latest(self, side: Side) -> read Turn? {
  @all[try @order.last_where(position => @all[position].side == side)]
}

// What a cue comes to if it's taken next.
fn Turns.write_out(self, cue: Cue) -> Turn {
  claim if is_refused(cue, @taken()) {
    fails
  } else {
    succeeds and is_true_turn(result, cue, @taken())
  }

  proof only_mirrors_reflect(cue.routine, reflection_for(cue.side, @taken()) else [])
  var reflection = List<Movement>()
  if cue.routine.mirrors > 0 {
    copied = @latest(cue.side.other())
      else fail Mistake { line: cue.line, complaint: nothing_to_mirror }
    reflection = copied.movements.map(movement => movement.mirrored())
    if cue.routine.size_with(reflection) > max_movements {
      fail Mistake { line: cue.line, complaint: too_many_movements(is_mirrored: true) }
    }
  }

  Turn { line: cue.line, side: cue.side, movements: cue.routine.written_out(reflection) }
}

fn Turns.push(edit self, cue: Cue) {
  claim if succeeds { has_taken(@taken(), (old self).taken(), cue) }

  turn = @write_out(cue)
  @order.push(@all.size)
  @all.push(turn)
}

// Takes a turn for the first time.
pub fn Turns.add(edit self, cue: Cue) {
  claim fails == is_refused(cue, (old self).taken())
  claim if succeeds { has_taken(@taken(), (old self).taken(), cue) }
  claim if fails mistake { mistake.line == cue.line }
  claim if succeeds { @order.size == old @order.size + 1 }
  claim every line in @cue_lines() { line == cue.line or (old self).cue_lines().has(line) }

  @push(cue)
  @cues.push((cue, @all.size - 1))
}

// Takes the cue at this position again. Without a mirror, all of its rounds share one turn.
pub fn Turns.repeat(edit self, position: Size) {
  spec cue_again = (old @cues)[position].0
  claim fails == is_refused(cue_again, (old self).taken())
  claim if succeeds { has_taken(@taken(), (old self).taken(), cue_again) }
  claim if fails mistake { mistake.line == @cue_lines()[position] }
  claim if succeeds { @order.size == old @order.size + 1 }
  claim @cue_lines() == (old self).cue_lines()

  (cue, first_round) = @cues[position]
  proof only_mirrors_reflect(cue.routine, reflection_for(cue.side, @taken()) else [])
  if cue.routine.mirrors > 0 { @push(cue) } else { @order.push(first_round) }
}
