// The plain sentences that the small print, the frames and the diary share.
import ./blanket { Shares }
import ./flourish { Shape, Side }
import ./night { Entry, Goods, Record }
import ./script { Sleepers }
import ./time_of_night { clock_time, dawn }

table noun(shape: Shape) -> Str {
  :roll(_, _)     => "roll"
  :coil(_)        => "coil"
  :tuck           => "tuck"
  :letter(:space) => "pause"
  :letter(_)      => "letter"
}

fn listed(take items: List<Text>) -> Text {
  last = items.pop() else panic("a theft takes something")
  if items.is_empty() { last } else { "{items.join(", ")} and {last}" }
}

// More letters than this are counted and not spelled.
const most_letters_named = 12

// Names one or more shapes that have the same noun.
fn named(shapes: [Shape]) -> Text {
  var letters = List<Text>()
  for shape in shapes {
    if shape is :letter(letter) and letter != :space { letters.push(letter.name.upper_ascii()) }
  }

  if letters.size == 1 { return "the letter {letters[0]}" }
  if 1 < letters.size <= most_letters_named { return "the letters {listed(letters)}" }
  kind = noun(shapes[0])
  if shapes.size == 1 { "a {kind}" } else { "{shapes.size} {kind}s" }
}

fn inventory(goods: Goods) -> Text {
  var by_noun = Map<Text, List<Shape>>()
  for shape in goods.whole { by_noun.get_or_insert(noun(shape), []).push(shape) }
  var items = by_noun.map((_, shapes) => named(shapes))
  if goods.part is some(shape) { items.push("part of {named([shape])}") }
  listed(items)
}

pub fn in_feet(feet: Int) -> Text { "{feet.with_commas()} ft" }

// Unicode keeps these ranges for Hebrew, Arabic and the other scripts that run from right to left.
fn is_right_to_left(char: Char) -> Bool {
  char is '\u{590}'..='\u{8ff}' | '\u{fb1d}'..='\u{fdff}' | '\u{fe70}'..='\u{fefe}'
    or char is '\u{10800}'..='\u{10fff}' | '\u{1e800}'..='\u{1efff}'
}

// Such a name ends with a left-to-right mark, or it would pull the next number in front of it.
pub fn printed_name(sleepers: Sleepers, side: Side) -> Text {
  name = sleepers.name(side)
  if name.chars.any(is_right_to_left) { "{name}\u{200e}" } else { name }
}

// There's nothing to report of a turn that stole nothing.
pub fn theft_report(entry: Entry, sleepers: Sleepers) -> Text? {
  theft = try entry.theft
  thief = printed_name(sleepers, entry.turn.side)
  victim = printed_name(sleepers, entry.turn.side.other())
  "{thief} took {in_feet(theft.feet)} from {victim}: {inventory(theft.goods)}."
}

pub fn standings(shares: Shares, sleepers: Sleepers) -> Text {
  "{printed_name(sleepers, :left)}, {in_feet(shares.left)}. "
    + "{printed_name(sleepers, :right)}, {in_feet(shares.right)}. Slack, {in_feet(shares.slack)}."
}

// Words a sleeper's finest hour.
pub fn finest_share(finest: Entry, sleepers: Sleepers, side: Side) -> Text {
  feet = in_feet(finest.shares.held_by(side))
  "{printed_name(sleepers, side)}, {feet} at {clock_time(finest.minute)}"
}

pub fn reckoning(record: Record, sleepers: Sleepers) -> Text {
  time = if record.minute == dawn { "dawn" } else { clock_time(record.minute) }
  "At {time}: {standings(record.blanket.shares(), sleepers)} "
    + "In all, {in_feet(record.blanket.length)}, as at bedtime."
}
