// The printer's inks, and his one plain typeface.
import markup
import unicode

pub const paper = "#f3e6c6"
pub const cream = "#fff6de"
pub const black = "#211618"
pub const red = "#b9282a"
pub const gold = "#e3a72f"
pub const navy = "#172b4d"
pub const twilight = "#203a63"

pub const typeface = "'Times New Roman', 'Liberation Serif', Times, serif"

// A centred line in bold, made smaller if it would be wider than `room`. The viewer chooses the
// font, so its width is a generous guess.
pub fn plain_line(text: Str, y: F64, size: F64, room: F64, colour: Str = black) -> Html {
  fitted = min(size, room / (0.84 * F64(unicode.display_width(text))))
  """
    <text x="500" y="{y}" font-size="{fitted.to_fixed(2)}" font-weight="bold" fill="{colour}"
      letter-spacing=".14em" text-anchor="middle">{text}</text>

    """
}

pub fn star(x: F64, y: F64, radius: F64, colour: Str) -> Html {
  """
    <path transform="translate({x.to_fixed(1)} {y.to_fixed(1)}) scale({radius.to_fixed(2)})"
      d="M0-1 .22-.31H.95L.36.12.59.81 0 .38-.59.81-.36.12-.95-.31H-.22Z" fill="{colour}"/>

    """
}
