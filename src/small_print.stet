// Reports the night's thefts, without comment.
import markup
import unicode
import unicode/wrapping
import ./blanket { Shares }
import ./flourish { Shape, Side }
import ./ink
import ./night { Entry, Goods, Record, Theft }
import ./script { Sleepers }
import ./time_of_night { clock_time, dawn }

table noun(shape: Shape) -> Str {
  :roll(_, _)     => "roll"
  :coil(_)        => "coil"
  :tuck           => "tuck"
  :letter(:space) => "pause"
  :letter(_)      => "letter"
}

fn listed(take items: List<Text>) -> Text {
  last = items.pop() else panic("a theft takes something")
  if items.is_empty() { last } else { "{items.join(", ")} and {last}" }
}

// More letters than this are counted and not spelled.
const most_letters_named = 12

// Names one or more shapes that have the same noun.
fn named(shapes: [Shape]) -> Text {
  var letters = List<Text>()
  for shape in shapes {
    if shape is :letter(letter) and letter != :space { letters.push(letter.name.upper_ascii()) }
  }

  if letters.size == 1 { return "the letter {letters[0]}" }
  if 1 < letters.size <= most_letters_named { return "the letters {listed(letters)}" }
  kind = noun(shapes[0])
  if shapes.size == 1 { "a {kind}" } else { "{shapes.size} {kind}s" }
}

fn inventory(goods: Goods) -> Text {
  var by_noun = Map<Text, List<Shape>>()
  for shape in goods.whole { by_noun.get_or_insert(noun(shape), []).push(shape) }
  var items = by_noun.map((_, shapes) => named(shapes))
  if goods.part is some(shape) { items.push("part of {named([shape])}") }
  listed(items)
}

pub fn in_feet(feet: Int) -> Text { "{feet.with_commas()} ft" }

// Unicode keeps these ranges for Hebrew, Arabic and the other scripts that run from right to left.
fn is_right_to_left(char: Char) -> Bool {
  char is '\u{590}'..='\u{8ff}' | '\u{fb1d}'..='\u{fdff}' | '\u{fe70}'..='\u{fefe}'
    or char is '\u{10800}'..='\u{10fff}' | '\u{1e800}'..='\u{1efff}'
}

// Such a name ends with a left-to-right mark, or it would pull the next number in front of it.
pub fn printed_name(sleepers: Sleepers, side: Side) -> Text {
  name = sleepers.name(side)
  if name.chars.any(is_right_to_left) { "{name}\u{200e}" } else { name }
}

pub fn report(theft: Theft, sleepers: Sleepers) -> Text {
  (thief, victim) =
    (printed_name(sleepers, theft.thief), printed_name(sleepers, theft.thief.other()))
  "{thief} took {in_feet(theft.feet)} from {victim}: {inventory(theft.goods)}."
}

pub fn standings(shares: Shares, sleepers: Sleepers) -> Text {
  "{printed_name(sleepers, :left)}, {in_feet(shares.left)}. "
    + "{printed_name(sleepers, :right)}, {in_feet(shares.right)}. Slack, {in_feet(shares.slack)}."
}

// Words a sleeper's finest hour.
pub fn finest_share(finest: Entry, sleepers: Sleepers, side: Side) -> Text {
  feet = in_feet(finest.shares.held_by(side))
  "{printed_name(sleepers, side)}, {feet} at {clock_time(finest.minute)}"
}

pub fn reckoning(record: Record, sleepers: Sleepers) -> Text {
  time = if record.minute == dawn { "dawn" } else { clock_time(record.minute) }
  "At {time}: {standings(record.blanket.shares(), sleepers)} "
    + "In all, {in_feet(record.blanket.length)}, as at bedtime."
}

const row_height = 16
const type_size = 12.5
const column_width = 430
const indent = 76  // from a column's edge to its reports, past the times

// Some print, and the y that it reaches down to.
pub data Passage { svg: Html, bottom: Int }

// Puts a space in a word wherever it would overflow a row of `room` ems.
fn broken_up(word: Str, room: F64) -> Text {
  var pieces = "", used = 0.0
  for letter in unicode.graphemes(word) {
    width = ink.width(letter)
    if used + width > room {
      pieces.push(' ')
      used = 0.0
    }

    pieces.add(letter)
    used += width
  }

  pieces
}

// Wraps a sentence into rows of `room` ems.
pub fn rows(sentence: Str, room: F64) -> List<Text> {
  words = sentence.words().map(word => broken_up(word, room))
  wrapping.at_spaces(words.join(" "), room, word => ink.width(word))
}

fn column(thefts: [Theft], sleepers: Sleepers, x: Int, top: Int) -> Passage {
  var svg: Html = "", y = top
  for theft in thefts {
    time = clock_time(theft.minute)
    svg.add("<text x='{x + indent - 10}' y='{y + row_height}' text-anchor='end'>{time}</text>")
    for row in rows(report(theft, sleepers), F64(column_width - indent) / type_size) {
      y += row_height
      svg.add("<text x='{x + indent}' y='{y}'>{row}</text>\n")
    }
  }

  Passage { svg, bottom: y }
}

pub fn heading(words: Str, y: Int) -> Html {
  """
    <path d="M70 {y - 4}H375M625 {y - 4}H930" stroke="{ink.black}"/>
    {ink.plain_line(words, F64(y), 14.0, 240.0, ink.red)}
    """
}

// No theft is left out, so this takes as much of the poster below `top` as it needs.
pub fn draw(record: Record, sleepers: Sleepers, top: Int) -> Passage {
  var list: Html = "", bottom = top + 10 + row_height
  if record.thefts.is_empty() {
    list = "<text x='500' y='{bottom}' text-anchor='middle'>None.</text>"
  } else {
    columns = record.thefts.chunks(record.thefts.size.ceil_div(2)).list()
    for at, thefts in columns {
      x = 500 - columns.size * column_width / 2 + at * column_width
      passage = column(thefts, sleepers, x, top + 10)
      list.add(passage.svg)
      bottom = max(bottom, passage.bottom)
    }
  }

  bottom += 26
  svg: Html = """
    {heading("THE NIGHT’S THEFTS", top)}
    <g id="thefts" font-size="{type_size}" fill="{ink.black}">
    {list}</g>
    {ink.plain_line(reckoning(record, sleepers), F64(bottom), 13.0, 880.0)}
    """
  Passage { svg, bottom }
}
