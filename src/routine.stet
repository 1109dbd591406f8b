// Some movements, kept as they were written. A routine shares the habits that it uses, so it takes
// room for its own line alone, however many movements it stands for.
import ./movement { Movement }

// `size` is how many movements there are when it's written out, and `mirrors` is how many of those
// are mirrors. Each counts as one, which is the least that it can stand for.
pub type Routine { pub readonly size: Int, pub readonly mirrors: Int, body: Frozen<Body> }
  claim @mirrors >= 0
  claim if @mirrors == 0 {
    match @body {
      :plain(_) => true
      :mirror => false
      :series(steps) => every step in steps { step.times == 0 or step.routine.mirrors == 0 }
    }
  }

type Body = plain(List<Movement>) | mirror | series(List<Step>)

pub data Step { routine: Routine, times: Size }

pub fn Routine.of(take movements: List<Movement>) -> Routine {
  Routine { size: movements.size, mirrors: 0, body: Frozen.of(:plain(movements)) }
}

pub fn Routine.mirror() -> Routine { Routine { size: 1, mirrors: 1, body: Frozen.of(:mirror) } }

pub fn Routine.series(take steps: List<Step>) -> Routine {
  // A new name for a routine adds no level. So each level is larger than those below it, and the
  // limit on a routine's size also limits its depth, and the work of writing it out.
  if steps is [only] and only.times == 1 { return only.routine }

  size = steps.sum(step => step.routine.size * step.times)
  mirrors = steps.sum(step => step.routine.mirrors * step.times)
  Routine { size, mirrors, body: Frozen.of(:series(steps)) }
}

// How many movements there are if each mirror stands for `reflection`.
pub fn Routine.size_with(self, reflection: [Movement]) -> Int {
  @size + @mirrors * (reflection.size - 1)
}

spec fn repeated(movements: [Movement], times: Int) -> [Movement] {
  if times <= 0 { [] } else { repeated(movements, times - 1) + movements }
}

// The movements that a routine stands for, if each mirror stands for `reflection`.
pub spec fn Routine.spelled(self, reflection: [Movement]) -> [Movement] {
  match @body {
    :plain(own) => own
    :mirror => reflection
    :series(steps) => steps.flat_map(step => repeated(step.routine.spelled(reflection), step.times))
  }
}

pub proof fn only_mirrors_reflect(routine: Routine, reflection: [Movement]) {
  claim if routine.mirrors == 0 { routine.spelled(reflection) == routine.spelled([]) }

  if routine.mirrors == 0 and routine.body is :series(steps) {
    prove every step in steps {
      repeated(step.routine.spelled(reflection), step.times)
        == repeated(step.routine.spelled([]), step.times)
    } by {
      if step.times > 0 { only_mirrors_reflect(step.routine, reflection) }
    }
  }
}

fn Routine.add_to(self, edit movements: List<Movement>, reflection: [Movement]) {
  claim movements == old movements + @spelled(reflection)

  match @body {
    :plain(own) => movements.extend(own)
    :mirror => movements.extend(reflection)
    :series(steps) => for step in steps {
      spec before = movements
      for round in 0..step.times {
        invariant movements == before + repeated(step.routine.spelled(reflection), round)

        step.routine.add_to(edit movements, reflection)
      }
    }
  }
}

// Each mirror stands for `reflection`.
pub fn Routine.written_out(self, reflection: [Movement]) -> List<Movement> {
  claim result == @spelled(reflection)

  var movements = List<Movement>()
  movements.reserve(@size_with(reflection))
  @add_to(edit movements, reflection)
  movements
}
