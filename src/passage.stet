// Wraps and heads the passages of plain type that go below the bill.
import markup
import unicode
import unicode/wrapping
import ./ink

// Some print, and the y that it reaches down to.
pub data Passage { svg: Html, bottom: Int }

// Puts a space in a word wherever it would overflow a row of `room` ems.
fn broken_up(word: Str, room: F64) -> Text {
  var pieces = "", used = 0.0
  for letter in unicode.graphemes(word) {
    width = ink.width(letter)
    if used + width > room {
      pieces.push(' ')
      used = 0.0
    }

    pieces.add(letter)
    used += width
  }

  pieces
}

// Wraps a sentence into rows of `room` ems.
pub fn rows(sentence: Str, room: F64) -> List<Text> {
  words = sentence.words().map(word => broken_up(word, room))
  wrapping.at_spaces(words.join(" "), room, word => ink.width(word))
}

pub fn heading(words: Str, y: Int) -> Html {
  """
    <path d="M70 {y - 4}H375M625 {y - 4}H930" stroke="{ink.black}"/>
    {ink.plain_line(words, F64(y), 14.0, 240.0, ink.red)}
    """
}
