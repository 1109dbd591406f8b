// Mistakes in a script, and how they're broken to the audience.

// `line` counts from 1, and `complaint` is in whole sentences.
pub data Mistake { line: Int, complaint: Text }

// Shows a line of the script, which may hold any bytes, without letting it act on the terminal.
fn quoted(line: [u8]) -> Text {
  var shown = ""
  for char in line.trim().utf8_lossy().replace("\t", " ").chars {
    shown.push_char(if char.is_unsafe_to_print() { '\u{fffd}' } else { char })
  }

  shown
}

pub fn announce(mistake: Mistake, source: [u8]) -> Text {
  line = source.split('\n').get(mistake.line - 1) else panic("a mistake is on a line of its script")
  """
    LADIES AND GENTLEMEN, PRAY SILENCE.
    It is my grave duty to announce a misfortune on line {mistake.line}.

        {mistake.line} | {quoted(line)}

    {mistake.complaint}
    There will be no dawn. Kindly leave by the foot of the bed.
    """
}

expect announce(Mistake { line: 2, complaint: "It is so." }, "a\n b\u{1b}\r\nc")
  .contains("on line 2.\n\n    2 | b\u{fffd}\n\nIt is so.\n")
