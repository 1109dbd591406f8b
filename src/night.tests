import ./samples { record_of }

// The entries that have a theft.
fn robberies(turns: Str) -> List<Entry> {
  record_of(100, turns).entries.filter(entry => entry.theft is not none)
}

fn thefts(turns: Str) -> List<Theft> { robberies(turns).filter_map(entry => entry.theft) }

test "using up the slack is no theft" { expect thefts("Ann: tuck 60\nBob: tuck 40").is_empty() }

test "a turn's takings are one theft, newest flourish first" {
  goods = Goods { whole: [:roll(0, 5), :tuck], part: :coil(:left) }
  [entry] = robberies("Bob: coil left 50, tuck 10, roll 5\nAnn: snore\nAnn: tuck 20 3 times")
    else panic("there's one theft")
  expect entry.minute == 20 and entry.turn.side == :left
  expect entry.theft == Theft { feet: 25, goods }
}

test "what's stolen can be stolen back" {
  night = robberies("Ann: tuck 100\nuntil morning\nBob: tuck 7\nAnn: tuck 7\nend")
  expect night.size == 47 and night.all(entry => entry.theft?.feet == 7)
  expect night[46].minute == 470 and night[46].turn.side == :right
  expect night[46].theft == Theft { feet: 7, goods: Goods { whole: [:tuck], part: none } }
}

test "nothing is taken from a sleeper who has nothing" {
  expect thefts("Bob: tuck 30\nAnn: tuck 500\nAnn: tuck 1").map(theft => theft.feet) == [30]
}

test "a word is stolen a letter at a time" {
  expect thefts("Bob: mutter \"is\"\nAnn: tuck 99")[0].goods
    == Goods { whole: [:letter(:s)], part: :letter(:i) }
}

test "a theft counts coils as they were made, even if they form one spiral" {
  expect thefts("Bob: coil left 30 3 times\nAnn: roll 80")[0].goods
    == Goods { whole: [:coil(:left), :coil(:left)], part: :coil(:left) }
}

test "a turn counts, whole, from the minute that it begins" {
  (minute, feet, theft_count): (Minute, Int, Int) = each((0, 0, 0), (9, 0, 0), (10, 50, 1))
  record = record_of(100, "Ann: roll 60\nBob: roll 25 2 times", minute)
  expect record.blanket.left.feet() == min(60, 100 - feet) and record.blanket.right.feet() == feet
  expect record.entries.count(entry => entry.theft is not none) == theft_count
}

test "every turn has an entry, with what it gained from the slack and by theft" {
  entries = record_of(100, "Ann: roll 60\nrepeat 2\nBob: tuck 70\nend").entries
  expect entries.map(entry => (entry.minute, entry.turn.line, entry.gained, entry.shares)) == [
    (0, 3, 60, Shares { left: 60, right: 0, slack: 40 }),
    (10, 5, 70, Shares { left: 30, right: 70, slack: 0 }),
    (20, 5, 30, Shares { left: 0, right: 100, slack: 0 }),
  ]
}

test "a finest hour is the earliest of its equals, among the turns so far" {
  turns = "Ann: roll 60\nAnn: snore\nBob: roll 50\nAnn: roll 10\nAnn: roll 1"
  expect record_of(100, turns, 39).finest_hour(:left)?.minute == 0
  expect record_of(100, turns, 40).finest_hour(:left)?.minute == 40
  expect record_of(100, turns).finest_hour(:right)?.minute == 20
}

test "one who never held any has no finest hour" {
  expect record_of(100, each("", "Ann: roll 9", "Bob: snore, kick left 9")).finest_hour(:right)
    is none
}
