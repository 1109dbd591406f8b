fn movements_in(text: Str) -> List<Movement> {
  var line = Line(1, text)
  read_routine(edit line, Habits()).written_out([])
}

test "a mirror swaps left and right, and nothing else" {
  text = each(
    "roll 9",
    "roll 9 left 0",
    "roll 9 left 40",
    "roll 9 left 360",
    "coil left 30",
    "kick left 180",
    "tuck 8",
    "snore",
    "mutter \"oh no\"",
  )
  (left, right) = (movements_in(text), movements_in(text.replace("left", "right")))
  expect left.map(movement => movement.mirrored()) == right
  expect right.map(movement => movement.mirrored()) == left
}
