import ./flourish { Shape }
import ./picture { read_picture }

expect Camera.showing([vec2(0.0, 0.0), vec2(75.6, 4.0)])
  == Camera { scale: 10.0, focus: vec2(37.8, 2.0) }

test "one is wound in the spiral, and the other lies under a corner" {
  var blanket = Blanket(200)
  blanket.draw(:left, :coil(:left), 200)
  picture = draw(blanket, dawn)
  expect picture.text().contains("A snug sleeper, with a cocoon")
  expect picture.text().contains("A cold sleeper, with a corner")
}

test "each sleeper lies at their own end, under what they've drawn" {
  side = each(Side.all)
  (shape, pieces, own, other): (Shape, Int, Str, Str) = each(
    (:coil(:left), 4, "snug sleeper, with a cocoon", "cold sleeper, with a corner"),
    (:tuck, 3, "snug sleeper, with a cocoon", "cold sleeper, with a corner"),
    (:roll(0, 60), 3, "snug sleeper, with a quilt", "cold sleeper, with a corner"),
    (:tuck, 2, "snug sleeper, with a quilt", "cold sleeper, with a quilt"),
  )
  var blanket = Blanket(200)
  blanket.draw(side.other(), :roll(0, 200), 200)
  for _ in 0..pieces { blanket.draw(side, shape, 60) }
  picture = read_picture(blanket)
  (left, right) = if side == :left { (own, other) } else { (other, own) }
  expect picture.shows(left, right) and not picture.shows(right, left)
}
