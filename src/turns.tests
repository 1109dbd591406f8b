import ./samples { script_of }
import ./script

// The movements of each turn that's taken. The `turns` begin on line 3.
fn taken(turns: Str) -> List<List<Movement>> {
  script_of(100, turns).turns.map(turn => copy turn.movements.value)
}

test "a mirror stands for the other's latest turn, wherever it comes" {
  expect taken("Ann: tuck 1\nAnn: kick left 2, tuck 3\nBob: snore\nBob: snore, MIRROR, tuck 4")
    == taken(
      "Ann: tuck 1\nAnn: kick left 2, tuck 3\nBob: snore\nBob: snore, kick right 2, tuck 3, tuck 4"
    )
}

test "every mirror in a turn copies the same turn" {
  expect taken("habit twice: mirror 2 times\nAnn: kick left 1\nBob: twice 2 times, mirror")
    == taken("Ann: kick left 1\nBob: kick right 1 5 times")
}

test "what a mirror stood for is swapped back" {
  expect taken("Ann: kick left 1\nBob: mirror, kick left 2\nAnn: mirror")[2]
    == [:kick(1), :kick(-2)]
}

test "a phrase in two mutters is mirrored a mutter at a time" {
  phrase = "mutter \"good \", mutter \"night\""
  expect taken("Bob: {phrase}\nAnn: mirror") == taken("Bob: {phrase}\nAnn: {phrase}")
}

test "a mirror may differ from round to round" {
  expect taken("Ann: kick left 1\nrepeat 3\nBob: mirror\nAnn: mirror, snore\nend\nBob: mirror") == [
    [:kick(1)],
    [:kick(-1)],
    [:kick(1), :snore],
    [:kick(-1), :snore],
    [:kick(1), :snore, :snore],
    [:kick(-1), :snore, :snore],
    [:kick(1), :snore, :snore, :snore],
    [:kick(-1), :snore, :snore, :snore],
  ]
}

test "each round takes the repeat's turns in order, with a mirror or without" {
  turns = script_of(100, "repeat 3\nAnn: snore\nBob: mirror\nend").turns
  expect turns.map(turn => turn.line) == [4, 5, 4, 5, 4, 5]
}

test "a mirror with nothing to copy is blamed on its turn, and before any later mistake" {
  turns = each(
    "habit retort: mirror\nAnn: retort",
    "Ann: snore\nAnn: mirror",
    "repeat 2\nAnn: mirror\nBob: snore\nend",
  )
  rest = each("", "\nBob: juggle")
  expect script_of(100, turns + rest) fails Mistake { line: 4, complaint: nothing_to_mirror }
}

test "a habit with a mirror is no mistake until it's used" {
  expect taken("habit retort: mirror 10000 times\nAnn: snore 2 times").size == 1
  expect taken("habit retort: mirror 10000 times, snore") fails Mistake { line: 3, .. }
}

test "mirrored movements count towards the most in a turn" {
  expect taken("Ann: snore 3333 times\nBob: mirror 3 times, snore")[1].size == 10_000
  expect taken("Ann: snore 3333 times\nBob: mirror 3 times, snore, snore") fails Mistake {
    line: 4,
    complaint: "The doctor forbids more than 10000 movements in one turn. Mirrored ones count."
      + " Each letter or space in a mutter counts as one movement.",
  }
}

test "a turn that outgrows the limit in a later round is blamed, unless morning comes first" {
  doubling = "Ann: snore\nuntil morning\nBob: mirror 2 times\nAnn: mirror 2 times\nend"
  expect taken("pace 35\n{doubling}").last()?.size == 8192
  expect taken("pace 34\n{doubling}") fails Mistake { line: 7, .. }
}

test "a sleeper may be called Mirror" {
  parsed = script.parse("sleepers Mirror and B\nblanket 5\nB: kick left 1\nMirror: mirror")
  expect parsed.turns[1] == Turn { line: 4, side: :left, movements: Frozen.of([:kick(-1)]) }
}

// Where some mutters may be, with REST for the movements that fill up their turn or habit.
table Hiding | line: Int | turns: Str {
  in_turn    | 3         | "Ann: MUTTERS, REST"
  in_habit   | 3         | "habit fuss: MUTTERS, REST\nAnn: fuss"
  by_habit   | 4         | "habit fuss: MUTTERS\nAnn: REST, fuss"
  by_mirror  | 4         | "Ann: MUTTERS\nBob: mirror, REST"
  in_round   | 5         | "Ann: snore\nrepeat 2\nBob: mirror, REST\nAnn: MUTTERS\nend"
}

type Spaces = List<Bool> where it.size <= 20
type Times = Int where 1 <= it <= 400

test "wherever a mutter is, its letters and spaces count just as the announcement says" (
  hiding: Hiding,
  spaces: Spaces,
  times: Times,
) {
  words = "o" + spaces.map(is_space => if is_space { " " } else { "z" }).join("")
  turns = hiding.turns.replace("MUTTERS", "mutter \"{words}\" {times} times")
  rest = "snore {10_000 - words.size * times} times"
  expect taken(turns.replace("REST", rest)).any(turn => turn.size == 10_000)
  _ = taken(turns.replace("REST", "{rest}, snore")) catch mistake {
    expect mistake.line == hiding.line and mistake.complaint.contains("more than 10000 movements")
    expect mistake.complaint.contains("Each letter or space in a mutter counts as one movement.")
    return
  }

  panic("the turn was accepted")
}
