// Helps tests to read an SVG.

// What follows each `before` in the text, as far as `after`.
pub fn found(text: Str, before: Str, after: Str) -> List<Text> {
  text.split_text(before).list()[1..].map(rest => "{rest.cut_text(after).0}")
}

// Widths in thousandths of an em, from Liberation Serif, which was made to match Times New Roman.
// It has no Chinese or emoji, so those have the widths that other fonts give them.
const regular_widths: List<(Int, Text)> = [
  (0, "\u{301}\u{200e}"),
  (180, "'"),
  (200, "|"),
  (250, " ,."),
  (278, `/:;\ijlt`),
  (333, "!()-I[]`fr’"),
  (389, "Js"),
  (408, `"`),
  (444, "?acez"),
  (469, "^"),
  (480, `{}`),
  (500, "#$*0123456789_bdghknopquvxy"),
  (541, "~"),
  (556, "FPS"),
  (564, "+<=>"),
  (611, "ELTZÉ"),
  (667, "BCRæ"),
  (722, "ADGHKNOQUVXYw"),
  (770, "ш"),
  (778, "&m"),
  (833, "%"),
  (889, "MÆ"),
  (921, "@"),
  (944, "W"),
  (1000, "—眠"),
  (1009, "Ш"),
  (1245, "💤"),
]

const bold_widths: List<(Int, Text)> = [
  (0, "\u{301}\u{200e}"),
  (220, "|"),
  (250, " ,."),
  (278, `'/\il`),
  (333, "!()-:;[]`fjt’"),
  (389, "Is"),
  (394, `{}`),
  (444, "cerz"),
  (500, "#$*0123456789?J_agovxy"),
  (520, "~"),
  (555, `"`),
  (556, "Sbdhknpqu"),
  (570, "+<=>"),
  (581, "^"),
  (611, "FP"),
  (667, "BELTZÉ"),
  (722, "ACDNRUVXYwæ"),
  (778, "GHKOQ"),
  (833, "&m"),
  (844, "ш"),
  (930, "@"),
  (944, "M"),
  (1000, "%WÆ—眠"),
  (1098, "Ш"),
  (1245, "💤"),
]

fn ems(char: Char, is_bold: Bool) -> F64 {
  widths = if is_bold { bold_widths } else { regular_widths }
  (width, _) = widths.first_where(((_, chars)) => chars.contains("{char}"))
    else panic("the character has been measured")

  // Bold lines are spaced out.
  F64(width) / 1000.0 + if is_bold and width > 0 { 0.14 } else { 0.0 }
}

// A line of plain type, and where a browser puts it.
pub data Printed { text: Text, left: F64, right: F64, y: F64 }

fn attribute(tag: Str, name: Str) -> F64? {
  (try found(tag.replace("'", `"`), " {name}=\"", `"`).first()).to_float()
}

fn unescaped(text: Str) -> Text {
  text
    .replace("&lt;", "<")
    .replace("&gt;", ">")
    .replace("&quot;", `"`)
    .replace("&#39;", "'")
    .replace("&amp;", "&")
}

pub fn printed_lines(svg: Str) -> List<Printed> {
  found(svg, "<text", "</text>").map(element => {
    (tag, some(escaped)) = element.cut('>') else panic("a tag is closed")
    (some(x), some(y)) = (attribute(tag, "x"), attribute(tag, "y")) else panic("it has a place")
    size = attribute(tag, "font-size") else 12.5  // that of the small print
    text = unescaped(escaped)
    var width = 0.0
    for char in text.chars { width += size * ems(char, tag.contains("bold")) }
    share = if tag.contains("middle") { 0.5 } else if tag.contains("'end'") { 1.0 } else { 0.0 }
    Printed { text, left: x - share * width, right: x + (1.0 - share) * width, y }
  })
}
