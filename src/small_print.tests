import ./samples { ann_and_bob, record_of }

fn printed(turns: Str) -> Passage { draw(record_of(1000, turns), ann_and_bob, 0) }

test "an honest night has nothing to report" {
  drawn = printed("Ann: tuck 10\nBob: tuck 20")
  expect drawn.svg.text().contains(">None.<")
  expect drawn.svg.text().contains("Ann, 10 ft. Bob, 20 ft. Slack, 970 ft. In all, 1,000 ft")
}

test "every theft is printed, however many there are" {
  drawn = printed("pace 1\nAnn: tuck 1000\nuntil morning\nBob: roll 7\nAnn: tuck 7\nend")
  text = drawn.svg.text()
  expect text.count(" took 7 ft ") == 479 and text.count("Ann took 7 ft from Bob: a roll.") == 239
  expect text.contains(">10.01 p.m.<") and text.contains(">5.59 a.m.<")
  expect drawn.bottom > 240 * row_height
}

test "a name that reads from right to left is kept apart from its sleeper's share" {
  hebrew = script.parse("sleepers אבי and דני\nblanket 400\nדני: roll 400")
  drawn = draw(night.perform(hebrew), hebrew.sleepers, 0)

  // Without the left-to-right marks, a browser shows "0 ,אבי ft. 400 ,דני ft."
  expect drawn.svg.text().contains("At dawn: אבי\u{200e}, 0 ft. דני\u{200e}, 400 ft.")
}
