import ./script

type Step = turn | repeat(Count) | until_morning | end
type Count = Int where 1 <= it <= 2

// Too few to fill a night of one-minute turns, except by `until morning`.
type Steps = List<Step> where it.size <= 8

// Gives every repeat a turn and an end, and drops any other end.
fn balanced(steps: Steps) -> List<Step> {
  var lines = List<Step>(), depth = 0
  for step in steps + List.filled(steps.size, Step.end) {
    if step is :end {
      if depth == 0 { continue }
      if lines.last() is not some(:turn | :end) { lines.push(:turn) }
      depth -= 1
    } else if step is not :turn {
      depth += 1
    }

    lines.push(step)
  }

  lines
}

fn night(pace: Pace, lines: [Step]) -> Text {
  written = lines.map(step => match step {
    :turn => "A: snore"
    :repeat(count) => "repeat {count}"
    :until_morning => "until morning"
    :end => "end"
  })

  "sleepers A and B\nblanket 1\npace {pace}\n{written.join("\n")}"
}

test "a faster pace is advised just when it would help" (pace: Pace, steps: Steps) {
  lines = balanced(steps)
  _ = script.parse(night(pace, lines)) catch mistake {
    is_advised = mistake.complaint.contains("pace 1 minute")
    _ = script.parse(night(1, lines)) catch again {
      expect is_advised == (again.line != mistake.line)
      return
    }

    expect is_advised
    return
  }
}
