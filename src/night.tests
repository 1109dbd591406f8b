fn thefts(turns: Str) -> List<Theft> {
  perform(script.parse("sleepers Ann and Bob\nblanket 100\n{turns}")).thefts
}

test "using up the slack is no theft" { expect thefts("Ann: tuck 60\nBob: tuck 40").is_empty() }

test "a turn's takings are one theft, newest flourish first" {
  goods = Goods { whole: [:roll(0, 5), :tuck], part: :coil(:left) }
  expect thefts("Bob: coil left 50, tuck 10, roll 5\nAnn: snore\nAnn: tuck 20 3 times")
    == [Theft { minute: 20, thief: :left, feet: 25, goods }]
}

test "what's stolen can be stolen back" {
  night = thefts("Ann: tuck 100\nuntil morning\nBob: tuck 7\nAnn: tuck 7\nend")
  expect night.size == 47 and night.all(theft => theft.feet == 7)
  expect night[46]
    == Theft { minute: 470, thief: :right, feet: 7, goods: Goods { whole: [:tuck], part: none } }
}

test "nothing is taken from a sleeper who has nothing" {
  expect thefts("Bob: tuck 30\nAnn: tuck 500\nAnn: tuck 1").map(theft => theft.feet) == [30]
}

test "a word is stolen a letter at a time" {
  expect thefts("Bob: mutter \"is\"\nAnn: tuck 99")[0].goods
    == Goods { whole: [:letter(:s)], part: :letter(:i) }
}

test "a turn counts, whole, from the minute that it begins" {
  parsed = script.parse("sleepers Ann and Bob\nblanket 100\nAnn: roll 60\nBob: roll 25 2 times")
  (minute, feet, robberies): (Minute, Int, Int) = each((0, 0, 0), (9, 0, 0), (10, 50, 1))
  record = perform(parsed, minute)
  expect record.blanket.left.feet() == min(60, 100 - feet) and record.blanket.right.feet() == feet
  expect record.thefts.size == robberies
}
