import ./script

type Step = turn | repeat(Count) | until_morning | end
type Count = Int where 1 <= it <= 2

// Too few to fill a night of one-minute turns, except by `until morning`.
type Steps = List<Step> where it.size <= 8

// Gives every repeat a turn and an end, and drops any other end.
fn balanced(steps: Steps) -> List<Step> {
  var lines = List<Step>(), depth = 0
  for step in steps + List.filled(steps.size, Step.end) {
    if step is :end {
      if depth == 0 { continue }
      if lines.last() is not some(:turn | :end) { lines.push(:turn) }
      depth -= 1
    } else if step is not :turn {
      depth += 1
    }

    lines.push(step)
  }

  lines
}

// The first of the lines is line 4.
fn night(pace: Pace, lines: [Step]) -> Text {
  texts = lines.map(step => match step {
    :turn => "A: snore"
    :repeat(count) => "repeat {count}"
    :until_morning => "until morning"
    :end => "end"
  })

  "sleepers A and B\nblanket 1\npace {pace}\n{texts.join("\n")}"
}

test "a faster pace is advised just when it would help" (pace: Pace, steps: Steps) {
  lines = balanced(steps)
  _ = script.parse(night(pace, lines)) catch mistake {
    is_advised = mistake.complaint.contains("pace 1 minute")
    _ = script.parse(night(1, lines)) catch again {
      expect is_advised == (again.line != mistake.line)
      return
    }

    expect is_advised
    return
  }
}

// A repeat that's under way. `start` is where its line is, and `round` counts from 1.
data Running { start: Size, round: Int }

// Steps through the lines by the clock, and returns the line of each turn that's taken. Morning
// may only interrupt an `until morning` that has been round once.
fn model_order(pace: Pace, lines: [Step]) -> List<Int>? {
  var order = List<Int>(), running = List<Running>(), at = 0
  while at < lines.size {
    is_night = order.size * pace < 8 * 60
    match lines[at] {
      :turn if is_night => order.push(at + 4)
      :turn => {
        may_stop = running.any(each => lines[each.start] is :until_morning and each.round > 1)
        if not may_stop { return none }
      }
      :repeat(_) | :until_morning => running.push(Running { start: at, round: 1 })
      :end => {
        Running { start, round } = running.pop() else panic("the lines are balanced")
        goes_again = if lines[start] is :repeat(count) { round < count } else { is_night }
        if goes_again {
          running.push(Running { start, round: round + 1 })
          at = start
        }
      }
    }

    at += 1
  }

  order
}

test "the turns match a model that steps through the night" (pace: Pace, steps: Steps) {
  lines = balanced(steps)
  parsed = script.parse(night(pace, lines)) catch mistake {
    expect model_order(pace, lines) is none and mistake.complaint.starts_with("Morning comes first")
    return
  }

  expect model_order(pace, lines) == parsed.turns.map(turn => turn.line)
}

test "a first round that doesn't fit is refused, at the turn that's too late" {
  lines = [each(Step.until_morning, Step.repeat(2)), :turn, :turn, :turn, :end]
  expect script.parse(night(240, lines)) fails Mistake { line: 7, .. }
}
