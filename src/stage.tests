import ./flourish { Angle, Shape }

expect Camera.showing([vec2(0.0, 0.0), vec2(75.6, 4.0)])
  == Camera { scale: 10.0, focus: vec2(37.8, 2.0) }

test "one is wound in the spiral, and the other lies under a corner" {
  var blanket = Blanket(200)
  blanket.draw(:left, :coil(:left), 200)
  picture = draw(blanket)
  expect picture.text().contains("A snug sleeper, with a cocoon")
  expect picture.text().contains("A cold sleeper, with a corner")
}

type Some = Int where 1 <= it <= 200

test "each sleeper holds their end, and neither hides the other" (
  length: Some,
  steps: List<(Side, Angle, Shape, Some)>,
) {
  var blanket = Blanket(length)
  for (side, degrees, shape, feet) in steps {
    blanket.kick(side, degrees)
    blanket.draw(side, shape, feet)
  }

  laid = layout.lay_out(blanket)
  [left, right] = places(laid, 0.1) else panic("there are two sleepers")
  expect (left.at - laid.left.at).length() < 4.41 and (right.at - laid.right.at).length() < 4.41
  gap = (left.at - right.at).abs()
  expect gap.x > 8.79 or gap.y > 21.99
}
