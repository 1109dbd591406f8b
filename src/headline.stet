// Sets a line in ornamental capitals. They're outlines, so they need no font.
import markup
import ./ink
import ./wood_type { Capital, capital }

pub table Finish | face: Str | rim: Str  | shadow: Str {
  scarlet        | ink.red   | ink.gold  | ink.black
  midnight       | ink.navy  | ink.cream | ink.red
  frosted        | "#7fbfe0" | "#f4fbff" | ink.navy
}

// `size` is the capitals' height, and they're narrowed if they need to be to fit `room`. `arch` is
// the radius of the curve that they stand on.
pub data Placing { baseline: F64, size: F64, room: F64, finish: Finish, arch: F64? = none }

const letter_gap = 13

// Their lengths vary with the letter's position in its line.
fn icicles(width: Int, position: Int) -> Html {
  outlines = List.filled_by(3, at => {
    drop = 22 + (position * 5 + at * 12) % 19
    "M{width * 11 / 20 - 19 + 13 * at} 94l4 {drop} 4-{drop}z"
  })

  "<path d='{outlines.join("")}' fill='#e4f5ff' stroke='{ink.navy}' stroke-width='1.2'/>"
}

// The parts overlap, so each layer of ink goes on all of them before the next.
fn inked(letter: Capital, finish: Finish, position: Int) -> Html {
  outlines = letter.parts.filter_map(part => part.outline())
  frost: Html = if finish == :frosted { icicles(letter.width, position) } else { "" }
  var body = List<Html>(), jewels = List<Html>()
  for outline in outlines { body.push("<path d='{outline}'/>") }
  for part in letter.parts {
    if part is :stem(x) | :jewel(x) { jewels.push("<path d='M{x} 41l6 9-6 9-6-9z'/>") }
    if part is :stem(x) {
      jewels.push("<path d='M{x} 17l2 17-2 3-2-3zM{x} 83l2-17-2-3-2 3z'/>")
    }
  }

  """
    <g fill="{finish.shadow}" stroke="{finish.shadow}" stroke-width="8">
    <g transform="translate(3.5 4)">{body}</g>{body}</g>
    {frost}
    <g fill="{finish.face}" stroke="{finish.rim}" stroke-width="4.5">{body}</g>
    <g fill="{finish.face}" stroke="{finish.face}" stroke-width=".5">{body}</g>
    <g fill="{ink.cream}">{jewels}</g>
    """
}

// Centres the line on the poster.
pub fn set(words: Str, placing: Placing) -> Html {
  letters = words.chars.map(capital)
  width = F64(letters.sum(letter => letter.width + letter_gap) - letter_gap)
  scale = min(placing.size / 100.0, placing.room / width)
  var placed = List<Html>(), left = -width / 2.0
  for position, letter in letters {
    half = F64(letter.width) / 2.0
    along = (left + half) * scale
    (across, drop, tilt) = if placing.arch is some(radius) {
      angle = along / radius
      (radius * angle.sin(), radius * (1.0 - angle.cos()), angle.to_degrees())
    } else {
      (along, 0.0, 0.0)
    }

    (x, y) = (F64(ink.centre) + across, placing.baseline + drop)
    placed.push("""
      <g transform="translate({x.to_fixed(1)} {y.to_fixed(1)})
        rotate({tilt.to_fixed(2)}) scale({scale.to_fixed(3)} {placing.size / 100.0})
        translate({-half} -100)">
      {inked(letter, placing.finish, position)}
      </g>
      """)
    left += F64(letter.width + letter_gap)
  }

  "<g role='img' aria-label='{words}' stroke-linejoin='round'>{placed}</g>\n"
}

test "a line is centred, and narrows to fit its room" {
  placing = Placing { baseline: 0.0, size: 100.0, room: 50.5, finish: :scarlet }
  (one, two) = (set("I", placing), set("II", placing))
  expect one.text().contains("translate(500.0 0.0)") and one.text().contains("scale(1.000 1)")
  expect two.text().contains("scale(0.500 1)")
}
