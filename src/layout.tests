import ./night
import ./samples { SomeFeet, Tosses, record_of, tossed }
import ./script

fn laid(feet: Int, turns: Str) -> Layout { lay_out(record_of(feet, turns).blanket) }

// Whether the right end is this far across and up from the left one.
fn Layout.spans(self, x: F64, y: F64, within: F64 = 0.05) -> Bool {
  (@right.at - @left.at - vec2(x, y)).length() < within
}

test "the sleepers roll away from each other, and turn as they're told" {
  expect laid(30, "Ann: roll 10\nBob: roll 20").spans(30.0, 0.0)
  expect laid(30, "Ann: kick left 90, roll 10\nBob: roll 20").spans(20.0, 10.0)
  expect laid(157, "Bob: roll 157 right 90").spans(99.95, -99.95)
}

test "the chain runs in along the left drawing, through the slack, and out along the right" {
  left = "Ann: roll 1, kick right 90, roll 2"
  right = "Bob: roll 3, kick right 90, roll 4"
  joints = laid(110, "{left}\n{right}").joints
  slack = laid(100, "").joints
  for at, joint in slack {
    expect (joints[3 * links_per_foot + at] - joint - vec2(1.0, -2.0)).length() < 1e-6
  }

  width = slack[100 * links_per_foot].x
  corners = [(2, 0.0, -2.0), (106, width + 4.0, -2.0), (110, width + 4.0, -6.0)]
  for (foot, x, y) in corners {
    expect (joints[foot * links_per_foot] - vec2(x, y)).length() < 0.01
  }
}

test "a robbed roll stops short on the same curve" {
  expect laid(314, "Bob: roll 314 left 180\nAnn: tuck 157").spans(99.95, 99.95)
}

test "a tuck comes back to its start, even when it's robbed" {
  expect laid(60, "Bob: tuck 60").spans(0.0, 0.0)
  expect laid(60, "Bob: tuck 60\nAnn: roll 25").spans(25.0, 0.0)
}

test "a long coil winds round its sleeper, and leaves the other outside" {
  layout = laid(600, "Bob: coil {each("left", "right")} 600")
  expect layout.right.is_wound and not layout.left.is_wound

  layers = layout.joints[12 * links_per_foot..585 * links_per_foot]
  expect layers.all(joint => 7.0 < (joint - layout.right.at).length() < 26.0)
  expect layout.right.at.x - layout.left.at.x > 30.0
}

test "coiling again adds to the same spiral" {
  expect laid(300, "Bob: coil left 100 3 times") == laid(300, "Bob: coil left 300")
}

test "a robbed coil opens out to hold its sleeper, if it still has 80 feet" {
  feet = each(80, 79)
  layout = laid(110, "Bob: coil left 100, roll 10\nAnn: roll {110 - feet}")
  expect layout.right.is_wound == (feet == 80)
}

test "a coil the other way, or after a kick, is a new spiral" {
  two = laid(200, "Bob: coil left 100, {each("coil right 100", "kick left 1, coil left 100")}")
  expect (two.right.at - laid(200, "Bob: coil left 200").right.at).length() > 5.0
}

test "the slack lies level between the sleepers" {
  layout = laid(each(1, 7, 100, 2345), "")
  expect layout.right.at.x > layout.left.at.x
  expect (layout.right.at.y - layout.left.at.y).abs() < 0.01
}

test "every letter ends level with its start, and further on" {
  letter = each(Letter.all)
  var blanket = Blanket(letter.feet())
  blanket.draw(:right, :letter(letter), letter.feet())
  end = lay_out(blanket).right.at
  expect end.x > 8.0 and end.y.abs() < 0.5
}

test "a word reads the same from either side of the bed" {
  feet = Letter.n.feet() + Letter.o.feet()
  (left, right) = (laid(feet, "Ann: mutter \"no\""), laid(feet, "Bob: mutter \"NO\""))
  for at, joint in left.joints { expect (joint - right.joints[at]).length() < 1e-6 }
}

test "the blanket lies in one piece of its own length" (length: SomeFeet, steps: Tosses) {
  joints = lay_out(tossed(length, steps)).joints
  expect joints.size == 4 * length + 1
  for at in 1..joints.size {
    expect ((joints[at] - joints[at - 1]).length() - 0.25).abs() < 1e-9
  }
}

const heart: [u8] = embed "../nights/heart.night"

test "the heart's halves are mirror images, which meet at its point and at its cleft" {
  joints = lay_out(night.perform(script.parse(heart)).blanket).joints
  point = joints[joints.size / 2]
  for at, joint in joints {
    (left, right) = (joint - point, joints[joints.size - 1 - at] - point)
    expect (left - vec2(-right.x, right.y)).length() < 1e-6 and left.y >= 0.0
  }

  cleft = joints[110 * links_per_foot] - point
  expect cleft.x.abs() < blanket_width / 2.0 and cleft.y > 100.0
}
