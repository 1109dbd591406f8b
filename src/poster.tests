import ./flourish { Side }

const icicle: [u8] = embed "../nights/icicle.night"
const fair_draw: [u8] = embed "../nights/fair-draw.night"
const goodnight: [u8] = embed "../nights/goodnight.night"

test "Arthur ends as the Human Icicle" {
  svg = print(script.parse(icicle))
  expect svg.contains("ARTHUR as THE HUMAN ICICLE")
  expect svg.contains("Mabel took 60 ft from Arthur: a tuck and a roll.")
  expect svg.contains("Mabel, 900 ft. Arthur, 0 ft. Slack, 0 ft.")
}

test "the fair draw is fair in its shares and in its thefts" {
  parsed = script.parse(fair_draw)
  expect print(parsed).contains("A PERFECTLY FAIR DRAW")
  dawn = night.perform(parsed)
  for side in Side.all {
    expect dawn.blanket.drawing(side).feet() == 514
    expect dawn.thefts.filter(theft => theft.thief == side).sum(theft => theft.feet) == 240
  }
}

test "goodnight is abridged to go" {
  remark = night.perform(script.parse(goodnight)).blanket.right.flourishes
  expect remark.map(each => each.shape) == [:letter(:g), :letter(:o)]
}

table Phrase  | text: Str {
  left_coil   | "Ann: coil right 85"
  left_habit  | "Ann: fuss 3 times"
  left_word   | "Ann: mutter \"i o\""
  right_roll  | "Bob: roll 13 left 200"
  right_habit | "Bob: fuss, snore"
  right_word  | "Bob: mutter \"z\", coil left 1"
  encore      | "repeat 2\nBob: tuck 2\nAnn: roll 1\nend"
  all_night   | "until morning\nAnn: fuss\nBob: roll 3\nend"
}

test "any script ends in a poster or a mistake" (phrases: List<Phrase>, length: u8) {
  lines = phrases.map(phrase => phrase.text).join("\n")
  source = "sleepers Ann and Bob\nblanket {length}\nhabit fuss: tuck 9, kick left 50\n{lines}"
  parsed = script.parse(source) catch mistake {
    expect length == 0 or mistake.complaint.starts_with("Morning comes first")
    return
  }

  svg = print(parsed)
  expect svg.contains("In all, {length} ft") and not svg.lower_ascii().contains("nan")
}
