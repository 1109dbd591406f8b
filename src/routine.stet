// Some movements, kept as they were written. A routine shares the habits that it uses, so it takes
// room for its own line alone, however many movements it stands for.
import ./movement { Movement }

// `size` is how many movements there are when it's written out, and `mirrors` is how many of those
// are mirrors. Each counts as one, which is the least that it can stand for.
pub type Routine { pub readonly size: Int, pub readonly mirrors: Int, body: Frozen<Body> }

type Body = plain(List<Movement>) | mirror | series(List<Step>)

pub data Step { routine: Routine, times: Int }

pub fn Routine.of(take movements: List<Movement>) -> Routine {
  Routine { size: movements.size, mirrors: 0, body: Frozen.of(:plain(movements)) }
}

pub fn Routine.mirror() -> Routine { Routine { size: 1, mirrors: 1, body: Frozen.of(:mirror) } }

pub fn Routine.series(take steps: List<Step>) -> Routine {
  // A new name for a routine adds no level. So each level is larger than those below it, and the
  // limit on a routine's size also limits its depth, and the work of writing it out.
  if steps is [only] and only.times == 1 { return only.routine }

  size = steps.sum(step => step.routine.size * step.times)
  mirrors = steps.sum(step => step.routine.mirrors * step.times)
  Routine { size, mirrors, body: Frozen.of(:series(steps)) }
}

// How many movements there are if each mirror stands for `reflection`.
pub fn Routine.size_with(self, reflection: [Movement]) -> Int {
  @size + @mirrors * (reflection.size - 1)
}

fn Routine.add_to(self, edit movements: List<Movement>, reflection: [Movement]) {
  match @body {
    :plain(own) => movements.extend(own)
    :mirror => movements.extend(reflection)
    :series(steps) => for step in steps {
      for _ in 0..step.times { step.routine.add_to(edit movements, reflection) }
    }
  }
}

// Each mirror stands for `reflection`.
pub fn Routine.written_out(self, reflection: [Movement]) -> List<Movement> {
  var movements = List<Movement>()
  movements.reserve(@size_with(reflection))
  @add_to(edit movements, reflection)
  movements
}
