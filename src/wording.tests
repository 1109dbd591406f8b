import ./samples { ann_and_bob, record_of }

test "stolen goods are listed by kind" {
  expect inventory(Goods { whole: [], part: :coil(:left) }) == "part of a coil"
  expect inventory(Goods { whole: [:tuck, :roll(0, 1), :tuck], part: :letter(:y) })
    == "2 tucks, a roll and part of the letter Y"
  expect inventory(Goods { whole: [:letter(:o), :letter(:n), :letter(:space)], part: none })
    == "the letters O and N and a pause"
  expect inventory(Goods { whole: List.filled(13, Shape.letter(:z)), part: none }) == "13 letters"
}

test "the last line gives the time, unless it's dawn" {
  expect reckoning(record_of(9, "", 220), ann_and_bob).starts_with("At 1.40 a.m.: Ann, 0 ft.")
  expect reckoning(record_of(9, "", 479), ann_and_bob).starts_with("At 5.59 a.m.: Ann, 0 ft.")
  expect reckoning(record_of(9, "", 480), ann_and_bob).starts_with("At dawn: Ann, 0 ft.")
}
