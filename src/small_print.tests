import ./samples { ann_and_bob, record_of }

fn printed(turns: Str) -> Passage { draw(record_of(1000, turns), ann_and_bob, 0) }

test "stolen goods are listed by kind" {
  expect inventory(Goods { whole: [], part: :coil(:left) }) == "part of a coil"
  expect inventory(Goods { whole: [:tuck, :roll(0, 1), :tuck], part: :letter(:y) })
    == "2 tucks, a roll and part of the letter Y"
  expect inventory(Goods { whole: [:letter(:o), :letter(:n), :letter(:space)], part: none })
    == "the letters O and N and a pause"
  expect inventory(Goods { whole: List.filled(13, Shape.letter(:z)), part: none }) == "13 letters"
}

test "an honest night has nothing to report" {
  passage = printed("Ann: tuck 10\nBob: tuck 20")
  expect passage.svg.text().contains(">None.<")
  expect passage.svg.text().contains("Ann, 10 ft. Bob, 20 ft. Slack, 970 ft. In all, 1,000 ft")
}

test "every theft is printed, however many there are" {
  passage = printed("pace 1\nAnn: tuck 1000\nuntil morning\nBob: roll 7\nAnn: tuck 7\nend")
  text = passage.svg.text()
  expect text.count(" took 7 ft ") == 479 and text.count("Ann took 7 ft from Bob: a roll.") == 239
  expect text.contains(">10.01 p.m.<") and text.contains(">5.59 a.m.<")
  expect passage.bottom > 240 * row_height
}

test "a name that reads from right to left is kept apart from its sleeper's share" {
  hebrew = script.parse("sleepers אבי and דני\nblanket 400\nדני: roll 400")
  passage = draw(night.perform(hebrew), hebrew.sleepers, 0)

  // Without the left-to-right marks, a browser shows "0 ,אבי ft. 400 ,דני ft."
  expect passage.svg.text().contains("At dawn: אבי\u{200e}, 0 ft. דני\u{200e}, 400 ft.")
}

test "the last line gives the time, unless it's dawn" {
  expect reckoning(record_of(9, "", 220), ann_and_bob).starts_with("At 1.40 a.m.: Ann, 0 ft.")
  expect reckoning(record_of(9, "", 479), ann_and_bob).starts_with("At 5.59 a.m.: Ann, 0 ft.")
  expect reckoning(record_of(9, "", 480), ann_and_bob).starts_with("At dawn: Ann, 0 ft.")
}
