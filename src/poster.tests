import ./flourish { Side }
import ./foot_by_foot { ModelLength, ModelPace, ModelTurns, model_script }
import ./page { found, printed_lines }
import ./samples { script_of }

const icicle: [u8] = embed "../nights/icicle.night"
const fair_draw: [u8] = embed "../nights/fair-draw.night"
const goodnight: [u8] = embed "../nights/goodnight.night"

test "Arthur ends as the Human Icicle" {
  svg = print(script.parse(icicle))
  expect svg.contains("ARTHUR as THE HUMAN ICICLE")
  expect svg.contains("Mabel took 60 ft from Arthur: a tuck and a roll.")
  expect svg.contains("Mabel, 900 ft. Arthur, 0 ft. Slack, 0 ft.")
}

test "the fair draw is fair in its shares and in its thefts" {
  parsed = script.parse(fair_draw)
  expect print(parsed).contains("A PERFECTLY FAIR DRAW")
  record = night.perform(parsed)
  for side in Side.all {
    expect record.blanket.drawing(side).feet() == 514
    own = record.entries.filter(entry => entry.turn.side == side)
    expect own.sum(entry => entry.theft?.feet else 0) == 240
  }
}

test "goodnight is abridged to go" {
  remark = night.perform(script.parse(goodnight)).blanket.right.flourishes
  expect remark.map(each => each.shape) == [:letter(:g), :letter(:o)]
}

table Snippet | text: Str {
  left_coil   | "Ann: coil right 85"
  left_habit  | "Ann: fuss 3 times"
  left_word   | "Ann: mutter \"i o\""
  right_roll  | "Bob: roll 13 left 200"
  right_habit | "Bob: fuss, snore"
  right_word  | "Bob: mutter \"z\", coil left 1"
  encore      | "repeat 2\nBob: tuck 2\nAnn: roll 1\nend"
  all_night   | "until morning\nAnn: fuss\nBob: roll 3\nend"
}

test "any script ends in a poster or a mistake" (snippets: List<Snippet>, length: u8) {
  lines = snippets.map(snippet => snippet.text).join("\n")
  parsed = script_of(length, "habit fuss: tuck 9, kick left 50\n{lines}") catch mistake {
    expect length == 0 or mistake.complaint.starts_with("Morning comes first")
    return
  }

  svg = print(parsed)
  expect svg.contains("In all, {length} ft") and not svg.lower_ascii().contains("nan")
}

// The small print, as one line.
fn thefts_printed(svg: Str) -> Text {
  list = found(svg, `id="thefts"`, "</g>")[0]
  found(list, "<text", "</text>").map(element => "{element.cut('>').1 else ""}").join(" ")
}

test "the small print matches a model that moves a foot at a time" (
  length: ModelLength,
  pace: ModelPace,
  turns: ModelTurns,
  earlier: Minute,
) {
  for minute in [dawn, earlier] {
    told = foot_by_foot.tell(length, pace, turns, minute)
    svg = print(model_script(length, pace, turns), minute)
    expect thefts_printed(svg)
      == if told.thefts.is_empty() { "None." } else { told.thefts.join(" ") }
    expect svg.contains(">{told.last_line}<")
    expect svg.contains("FAIR DRAW") == told.is_fair
  }
}

// A night of four thefts, so that the small print has two columns.
fn feud(title: Str, left: Str, right: Str, has_frames: Bool = false) -> Text {
  turns = "until morning\n{left}: mutter \"goodnight\"\n{right}: coil left 400\nend"
  print(
    script.parse("night \"{title}\"\nsleepers {left} and {right}\nblanket 400\npace 100\n{turns}"),
    has_frames: has_frames,
  )
}

// No print crosses the border or meets other print, and the title stays on its ribbon.
fn expect_clear_print(svg: Str) {
  lines = printed_lines(svg)
  for at, line in lines {
    margin = if 288.0 < line.y < 323.0 { 170.0 } else { 36.0 }
    expect margin < line.left and line.right < 1000.0 - margin
    for other in lines[..at] {
      expect other.y != line.y or other.right < line.left or line.right < other.left
    }
  }
}

test "wide names and titles aren't printed over anything" {
  (title, left, right): (Str, Text, Str) = each(
    ("Capitals", "MADAME WANDA", "THE GREAT MOMBASA"),
    ("One word", "Wolfeschlegelsteinhausenbergerdorff".repeat(2) + "son", "Bob"),
    ("Wommmmmmmmmmmmmmmmmmmmmmmmmmmmmmmmmmmmp", "Ann", "Bob"),
  )
  expect_clear_print(feud(title, left, right, has_frames: each(false, true)))
}

// Runs of one character, since a mixture hides a letter that's wider than was thought.
type Runs = List<(Pick, Run)> where 1 <= it.size <= 3
type Pick = Int where 0 <= it <= 100
type Run = Int where 1 <= it <= 100

// The longest name has 100 characters, and those that are left out here would end it.
fn name_from(first: Char, runs: Runs) -> Text {
  ascii =
    List.filled_by(95, at => Char(u8(32 + at))).filter(char => char is not '"' | '#' | ',' | ':')
  chars = ascii + "ÉÆæШш—眠💤’\u{301}".char_list()
  var name: List<Char> = [first]
  for (pick, run) in runs { name.grow_by(run, chars[pick]) }
  name.first_items(100).map(char => "{char}").join("")
}

test "no character is wider than the room that's left for it" {
  runs: Runs = [(each(0..=100), 100)]
  expect_clear_print(feud(name_from('T', runs), name_from('X', runs), name_from('Y', runs)))
}

test "whatever the names and the title, the print is clear and complete" (
  title: Runs,
  left: Runs,
  right: Runs,
) {
  (ann, bob) = (name_from('X', left), name_from('Y', right))
  svg = feud(name_from('T', title), ann, bob)
  expect_clear_print(svg)

  word = "{bob} took 400 ft from {ann}: the letters O, D, N, I, G, H and T."
  coil = "{ann} took 400 ft from {bob}: a coil."
  thefts = "11.40 p.m. {word} 1.20 a.m. {coil} 3.00 a.m. {word} 4.40 a.m. {coil}"
  printed = printed_lines(svg).map(line => line.text).join("")
  expect printed.replace(" ", "").contains(thefts.replace(" ", ""))
}

// By Unicode's rules, a number goes the way of the last letter or direction mark before it.
test "every number on the poster reads from left to right, whatever the names" {
  alphabet = each("אבי", "ليلى", "ﻟﻴﻠﻰ", "ܡܪܝܡ", "ހަސަން", "ߊߟߌ", "𞤀𞤣𞤢", "𐤀𐤁")
  name = each("{alphabet}", "Aunt {alphabet}", "{alphabet} Smith", "({alphabet})")
  cast = each("{name} and Bob", "Bob and {name}")
  turns = "{name}: tuck 5 2 times\nBob: roll 5 2 times\n{name}: tuck 10"
  svg = print(script.parse("sleepers {cast}\nblanket 10\n{turns}"), has_frames: each(false, true))
  expect svg.contains("2 tucks") and svg.contains("2 rolls")
  for element in found(svg, "<text", "</text>") {
    var is_leftward = false
    for char in element.chars {
      if char is 'a'..='z' | 'A'..='Z' | '\u{200e}' { is_leftward = false }
      if alphabet.contains("{char}") { is_leftward = true }
      expect not (char.is_digit() and is_leftward)
    }
  }
}

test "a moon takes the sun's place until dawn" {
  minute = each(0, 479, 480)
  svg = print(script.parse(icicle), minute)
  expect svg.contains("The moon") == (minute < 480)
  expect svg.contains(`cy="1075"`) == (minute == 480)
}

test "the bill and the thefts follow from the turns so far" {
  svg = print(script.parse(icicle), 19)
  expect svg.contains("ARTHUR as THE PRIZE DAHLIA and, under a single corner, MABEL as THE HUMAN")
  expect thefts_printed(svg) == "None."
  expect svg.contains("At 10.19 p.m.: Mabel, 0 ft. Arthur, 330 ft. Slack, 570 ft. In all, 900 ft")
}

type Last = Int where 0 <= it < 12  // the position of the last turn that counts

// The poster, less the sun or moon and the time in its last line.
fn timeless(svg: Str) -> Text {
  sky = found(svg, `<g clip-path="url(#sky)"`, `<g transform="translate(500 687)`)[0]
  time = found(svg, ">At ", ":")[0]
  svg.replace(sky, "").replace(">At {time}:", ">")
}

test "a moment shows what the script would leave if its turns stopped there" (
  length: ModelLength,
  pace: ModelPace,
  turns: ModelTurns,
  last: Last,
  delay: u8,
) {
  minute = last * pace + Int(delay) % pace
  stopped = model_script(length, pace, turns.first_items(last + 1))
  expect timeless(print(model_script(length, pace, turns), minute)) == timeless(print(stopped))
}

test "whatever the names, a caption is complete, and fits between its bedposts" (
  left: Runs,
  right: Runs,
) {
  (ann, bob) = (name_from('X', left), name_from('Y', right))
  svg = feud("T", ann, bob, has_frames: true)
  expect_clear_print(svg)
  for (id, words, middle) in [
    ("left-frame", "{ann}, 400 ft at 10.00 p.m.", 274.0),
    ("right-frame", "{bob}, 400 ft at 11.40 p.m.", 726.0),
  ] {
    rows = printed_lines(found(svg, id, "</g>")[0])
    expect rows.map(row => row.text).join("").replace(" ", "") == words.replace(" ", "")
    expect rows.all(row => row.y > 1544.0 and row.right < middle + 200.0)
  }
}

test "every poster opens 1,000 pixels wide, and as long as its paper" (
  length: ModelLength,
  pace: ModelPace,
  turns: ModelTurns,
  minute: Minute,
  has_frames: Bool,
) {
  svg = print(model_script(length, pace, turns), minute, has_frames)
  (root, height) = (svg.cut('>').0, found(svg, `<rect width="1000" height="`, `"`)[0])
  expect found(root, ` width="`, `"`) == ["1000"] and found(root, ` height="`, `"`) == [height]
  expect found(root, ` viewBox="`, `"`) == ["0 0 1000 {height}"]
}
