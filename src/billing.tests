import ./wood_type

const sleepers = Sleepers { left: "Ann", right: "Bob" }

fn divided(left: Int, right: Int) -> Blanket {
  var blanket = Blanket(100)
  if left > 0 { blanket.draw(:left, :tuck, left) }
  if right > 0 { blanket.draw(:right, :coil(:left), right) }
  blanket
}

test "the top of the bill goes by the shares" {
  (a, b, top): (Int, Int, Top) = each(
    (0, 0, :statues),
    (0, 1, :icicle),
    (1, 99, :shiver),
    (20, 40, :shiver),
    (21, 40, :martyr),
    (49, 50, :martyr),
    (50, 50, :fair_draw),
  )
  expect top_of_the_bill(divided(a, b)) == top and top_of_the_bill(divided(b, a)) == top
}

test "each name goes with its own title" {
  (one, other) = (draw(divided(0, 9), sleepers), draw(divided(9, 0), sleepers))
  expect one.text()
    .contains("BOB as THE LIVING COCOON and, under a single corner, ANN as THE HUMAN")
  expect other.text()
    .contains("ANN as THE PRIZE DAHLIA and, under a single corner, BOB as THE HUMAN")
}

test "there are capitals for every title" {
  titles = Top.all.map(top => "{top.upper} {top.lower}")
    + Speciality.all.map(kind => "{kind.title}")
    + [Bill(divided(1, 1), sleepers).title]
  for char in titles.join("").chars { expect wood_type.capital(char).width > 0 }
}
