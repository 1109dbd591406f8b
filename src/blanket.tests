fn Drawing.lengths(self) -> List<Int> { @flourishes.map(each => Int(each.feet)) }

test "the slack goes first, and then the other's newest flourish" {
  var blanket = Blanket(100)
  for feet in [10, 20, 30] { blanket.draw(:right, :tuck, feet) }
  blanket.draw(:left, :tuck, 40)
  expect blanket.slack == 0 and blanket.right.lengths() == [10, 20, 30]

  blanket.draw(:left, :tuck, 35)
  expect blanket.right.lengths() == [10, 15] and blanket.left.lengths() == [40, 35]
}

test "a sleeper who has it all gets no more" {
  var blanket = Blanket(100)
  blanket.draw(:right, :tuck, 30)
  blanket.draw(:left, :coil(:left), 500)
  blanket.draw(:left, :tuck, 1)
  expect blanket.left.lengths() == [100] and blanket.right.flourishes.is_empty()
}

test "a sleeper who is dragged back round a bend turns with it" {
  var blanket = Blanket(30)
  blanket.kick(:right, 10)
  blanket.draw(:right, :roll(90, 30), 30)
  blanket.kick(:right, 5)
  expect blanket.right.facing == 105

  blanket.draw(:left, :tuck, 10)
  expect blanket.right.facing == 75

  blanket.draw(:left, :tuck, 20)
  expect blanket.right.facing == 10
}

test "a movement is one new flourish, even when it's part slack and part stolen" {
  var blanket = Blanket(30)
  blanket.draw(:left, :tuck, 20)
  blanket.kick(:right, 45)
  blanket.draw(:right, :roll(90, 60), 60)
  flourishes: List<Flourish> = [Flourish { shape: :roll(90, 60), heading: 45, feet: 30 }]
  expect blanket.right == Drawing { flourishes, facing: 90 }
}

type Few = Int where 1 <= it <= 40

test "matches a model that moves a foot at a time" (length: Few, steps: List<(Side, Shape, Few)>) {
  var blanket = Blanket(length), slack: Int = length
  var piles = [List<Shape>(), List<Shape>()]
  for (side, shape, feet) in steps {
    blanket.draw(side, shape, feet)
    for _ in 0..feet {
      if slack > 0 { slack -= 1 } else if piles[1 - Int(side)].pop() is none { break }
      piles[Int(side)].push(shape)
    }

    expect blanket.slack == slack
    for end in Side.all {
      by_foot = blanket.drawing(end).flourishes.flat_map(each => List.filled(each.feet, each.shape))
      expect by_foot == piles[Int(end)]
    }
  }
}
