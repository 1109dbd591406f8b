// Shows each sleeper's finest hour on a small copy of the stage, under a caption.
import markup
import ./flourish { Side }
import ./ink
import ./night { Record }
import ./passage { Passage }
import ./script { Script }
import ./stage { Venue }
import ./time_of_night { Minute }
import ./wording { finest_share }

// A length on the stage, as it comes out in a frame.
fn shrunk(length: Int) -> Int {
  (F64(length) * stage.frame_scale).ceil().to_int() else panic("a stage's lengths are small")
}

const frame_gap = 16
const spacing = shrunk(stage.bed_width) + frame_gap  // from the middle of one frame to the other's

// A caption's last row stands between the tops of the bedposts, and clear of each.
const caption_margin = 7
const caption_width = F64(shrunk(stage.between_posts) - 2 * caption_margin)
const caption_size = 18.0
const row_height = 22
const heading_gap = 16  // from the heading's baseline to the top of the captions

// From a caption's last baseline to the top of the canopy, and to the foot of the bedposts.
const canopy_drop = 10
const frame_height = canopy_drop + shrunk(stage.bed_foot - stage.canopy_top)

data Frame { side: Side, minute: Minute, caption: List<Text> }

fn Frame.draw(self, script: Script, x: Int, baseline: Int) -> Html {
  var rows = List<Html>()
  for at, row in @caption {
    y = baseline - (@caption.size - 1 - at) * row_height
    rows.push(
      "<text x='{x}' y='{y}' font-size='{caption_size}' text-anchor='middle'>{row}</text>\n"
    )
  }

  // The night is performed again, just as --at would have it.
  blanket = night.perform(script, @minute).blanket
  venue: Venue = if @side == :left { :left_frame } else { :right_frame }
  to_origin = "translate({-stage.bed_centre} {-stage.canopy_top})"
  """
    <g id="{venue.id_prefix}frame">
    <g fill="{ink.black}">{rows}</g>
    <g transform="translate({x} {baseline + canopy_drop}) scale({venue.scale}) {to_origin}">
    {stage.draw(blanket, @minute, venue)}
    </g>
    </g>

    """
}

// There's nothing to draw if neither sleeper ever held any blanket.
pub fn draw(script: Script, record: Record, top: Int) -> Passage? {
  frames = Side.all.filter_map(side => {
    finest = try record.finest_hour(side)
    words = finest_share(finest, script.sleepers, side)
    caption = passage.rows(words, caption_width / caption_size)
    Frame { side, minute: finest.minute, caption }
  })

  most_rows = try frames.map(frame => frame.caption.size).max()
  baseline = top + heading_gap + most_rows * row_height
  var svg =
    passage.heading(if frames.size == 1 { "A FINEST HOUR" } else { "THEIR FINEST HOURS" }, top)
  for at, frame in frames {
    x = ink.centre - (frames.size - 1) * spacing / 2 + at * spacing
    svg.add(frame.draw(script, x, baseline))
  }

  Passage { svg, bottom: baseline + frame_height }
}
