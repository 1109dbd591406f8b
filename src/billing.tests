import ./page { found }
import ./samples { ann_and_bob }
import ./wood_type

fn divided(left: Int, right: Int) -> Blanket {
  var blanket = Blanket(100)
  if left > 0 { blanket.draw(:left, :tuck, left) }
  if right > 0 { blanket.draw(:right, :coil(:left), right) }
  blanket
}

test "the top of the bill goes by the shares" {
  (a, b, top): (Int, Int, Top) = each(
    (0, 0, :statues),
    (0, 1, :icicle),
    (1, 99, :shiver),
    (20, 40, :shiver),
    (21, 40, :martyr),
    (49, 50, :martyr),
    (50, 50, :fair_draw),
  )
  expect top_of_the_bill(divided(a, b)) == top and top_of_the_bill(divided(b, a)) == top
}

test "each name goes with its own title" {
  (one, other) = (draw(divided(0, 9), ann_and_bob), draw(divided(9, 0), ann_and_bob))
  expect one.text()
    .contains("BOB as THE LIVING COCOON and, under a single corner, ANN as THE HUMAN")
  expect other.text()
    .contains("ANN as THE PRIZE DAHLIA and, under a single corner, BOB as THE HUMAN")
}

// Draws `most` feet of one shape in small pieces, and one flourish of 30 feet of each other shape.
fn mixed(side: Side, favourite: Shape, most: Int) -> Blanket {
  var blanket = Blanket(1000)
  blanket.draw(side.other(), if favourite == :tuck { :coil(:left) } else { :tuck }, 100)
  for _ in 0..most { blanket.draw(side, favourite, 1) }
  for shape in [Shape.coil(:right), :tuck, :letter(:z), :roll(0, 30)] {
    if shape != favourite { blanket.draw(side, shape, 30) }
  }

  blanket
}

test "the warmer sleeper's title follows what most of a mixed drawing went on" {
  (side, name): (Side, Str) = each((:left, "ANN"), (:right, "BOB"))
  (shape, title): (Shape, Str) = each(
    (:coil(:right), "THE LIVING COCOON"),
    (:tuck, "THE PRIZE DAHLIA"),
    (:letter(:z), "THE MIDNIGHT ORATOR"),
    (:roll(0, 30), "THE GREAT STEAMROLLER"),
  )
  (ahead, behind) =
    (draw(mixed(side, shape, 31), ann_and_bob), draw(mixed(side, shape, 29), ann_and_bob))
  expect ahead.text().contains("<desc>{name} as {title} and")
  expect behind.text().contains("<desc>{name} as ") and not behind.text().contains(title)
}

test "a tie for the title goes to coils, then tucks, then letters" {
  var blanket = Blanket(100)
  for shape in [Shape.roll(0, 9), :letter(:z), :tuck, :coil(:left)] {
    blanket.draw(:left, shape, 9)
    expect speciality(blanket.left) == speciality_of(shape)
  }
}

test "what has been stolen no longer counts towards a title" {
  var blanket = Blanket(100)
  blanket.draw(:left, :tuck, 40)
  blanket.draw(:left, :coil(:left), 60)
  blanket.draw(:right, :roll(0, 21), 21)
  expect Bill(blanket, ann_and_bob).title == "THE PRIZE DAHLIA"
}

test "the bill is printed in full, and not only described" {
  (left, right, lines): (Int, Int, Str) = each(
    (
      0,
      0,
      "ANN and BOB,/THE EQUILIBRISTS/present, without disturbing a stripe,/THE LIVING/STATUES",
    ),
    (
      5,
      5,
      "ANN and BOB,/THE EQUILIBRISTS/present, for the first time in any bed,/A PERFECTLY/FAIR DRAW",
    ),
    (0, 5, "BOB as/THE LIVING COCOON/and, under a single corner, ANN as/THE HUMAN/ICICLE"),
    (4, 2, "ANN as/THE PRIZE DAHLIA/and, at great personal cost, BOB as/THE INCREDIBLE/SHIVER"),
    (4, 5, "BOB as/THE LIVING COCOON/and, very nearly warm, ANN as/THE SILENT/MARTYR"),
  )
  svg = draw(divided(left, right), ann_and_bob)
  plain = found(svg.text(), `text-anchor="middle">`, "<")
  capitals = found(svg.text(), "aria-label='", "'")
  expect [plain[0], capitals[0], plain[1], capitals[1], capitals[2]].join("/") == lines
}

test "there are capitals for every title" {
  titles = Top.all.map(top => "{top.upper} {top.lower}")
    + Speciality.all.map(kind => "{kind.title}")
    + [Bill(divided(1, 1), ann_and_bob).title]
  for char in titles.join("").chars { expect wood_type.capital(char).width > 0 }
}
