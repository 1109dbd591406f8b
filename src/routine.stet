// Some movements, kept as they were written. A routine shares the habits that it uses, so it takes
// room for its own line alone, however many movements it stands for.
import ./movement { Movement }

// `size` is how many movements there are when it's written out.
pub type Routine { pub readonly size: Int, body: Frozen<Body> }

type Body = plain(List<Movement>) | series(List<Step>)

pub data Step { routine: Routine, times: Int }

pub fn Routine.of(take movements: List<Movement>) -> Routine {
  Routine { size: movements.size, body: Frozen.of(:plain(movements)) }
}

pub fn Routine.series(take steps: List<Step>) -> Routine {
  // A new name for a routine adds no level. So each level is larger than those below it, and the
  // limit on a routine's size also limits its depth, and the work of writing it out.
  if steps is [only] and only.times == 1 { return only.routine }

  size = steps.sum(step => step.routine.size * step.times)
  Routine { size, body: Frozen.of(:series(steps)) }
}

fn Routine.add_to(self, edit movements: List<Movement>) {
  match @body {
    :plain(own) => movements.extend(own)
    :series(steps) => for step in steps {
      for _ in 0..step.times { step.routine.add_to(edit movements) }
    }
  }
}

pub fn Routine.written_out(self) -> List<Movement> {
  var movements = List<Movement>()
  movements.reserve(@size)
  @add_to(edit movements)
  movements
}
