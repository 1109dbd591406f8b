// The printer's paper and inks, and his one plain typeface.
import markup

pub const poster_width = 1000
pub const centre = poster_width / 2

pub const paper = "#f3e6c6"
pub const cream = "#fff6de"
pub const black = "#211618"
pub const red = "#b9282a"
pub const gold = "#e3a72f"
pub const navy = "#172b4d"
pub const twilight = "#203a63"

pub const typeface = "'Times New Roman', 'Liberation Serif', Times, serif"

// The most ems that a character takes in the typeface, bold or not.
table ems_at_most(char: Char) -> F64 {
  ' ' or ',' or '.'                      => 0.25
  'f' or 'i' or 'j' or 'l' or 't'        => 0.34
  '\'' or '’' or '-' or ':'              => 0.34
  'I' or 'c' or 'e' or 'r' or 's' or 'z' => 0.45
  'm' or 'w'                             => 0.84
  'a'..='z' or '0'..='9'                 => 0.56
  'M' or 'W' or '%' or '&' or '@'        => 1.0
  '!'..='~'                              => 0.78
  _                                      => 1.25
}

// How wide the text may be in ems, with `spacing` after each character. The viewer sets the type,
// so this errs on the wide side, and most of all outside ASCII.
pub fn width(text: Str, spacing: F64 = 0.0) -> F64 {
  var ems = 0.0
  for char in text.chars { ems += ems_at_most(char) + spacing }
  ems
}

// A centred line in bold, made smaller if it would be wider than `room`.
pub fn plain_line(text: Str, y: F64, size: F64, room: F64, colour: Str = black) -> Html {
  fitted = min(size, room / width(text, spacing: 0.14))
  """
    <text x="{centre}" y="{y}" font-size="{fitted.to_fixed(2)}" font-weight="bold" fill="{colour}"
      letter-spacing=".14em" text-anchor="middle">{text}</text>

    """
}

pub fn star(x: F64, y: F64, radius: F64, colour: Str) -> Html {
  """
    <path transform="translate({x.to_fixed(1)} {y.to_fixed(1)}) scale({radius.to_fixed(2)})"
      d="M0-1 .22-.31H.95L.36.12.59.81 0 .38-.59.81-.36.12-.95-.31H-.22Z" fill="{colour}"/>

    """
}
