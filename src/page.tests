// Helps tests to read an SVG.

// What follows each `before` in the text, as far as `after`.
pub fn found(text: Str, before: Str, after: Str) -> List<Text> {
  text.split_text(before).list()[1..].map(rest => "{rest.cut_text(after).0}")
}
