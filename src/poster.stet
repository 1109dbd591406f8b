// Puts the poster together. It's 1,000 units wide, and as long as what's below the bill makes it.
import markup
import unicode
import ./billing
import ./frames
import ./headline { Placing }
import ./ink { black, cream, gold, navy, paper, poster_width, red }
import ./night
import ./script { Script }
import ./small_print
import ./stage
import ./time_of_night { Minute, dawn }

// The space above the first heading below the bill, above any later one, and at the poster's foot.
const bill_gap = 78
const passage_gap = 34
const foot_margin = 56

fn border(height: Int) -> Html {
  width = poster_width
  """
    <rect width="{width}" height="{height}" fill="{paper}"/>
    <g fill="none">
    <rect x="21" y="21" width="{width - 42}" height="{height - 42}" stroke="{red}" stroke-width="18"/>
    <rect x="21" y="21" width="{width - 42}" height="{height - 42}" stroke="{paper}" stroke-width="6"
      stroke-dasharray="0 18" stroke-linecap="round"/>
    <rect x="36" y="36" width="{width - 72}" height="{height - 72}" stroke="{black}" stroke-width="2"/>
    </g>
    """
}

fn masthead(title: Str) -> Html {
  var stars = List<Html>()
  for side in [-1.0, 1.0] {
    for (offset, y, radius) in [(250.0, 104.0, 11.0), (312.0, 106.0, 17.0), (394.0, 108.0, 27.0)] {
      x = F64(ink.centre) + side * offset
      stars.push(ink.star(x + 2.0, y + 2.0, radius, black))
      stars.push(ink.star(x, y, radius, gold))
    }
  }

  upper = Placing { baseline: 108.0, size: 50.0, room: 500.0, finish: :midnight, arch: 1900.0 }
  lower = Placing { baseline: 226.0, size: 92.0, room: 820.0, finish: :scarlet, arch: 1800.0 }
  """
    {stars}
    {headline.set("THE GREAT", upper)}
    {headline.set("BLANKET ACT", lower)}
    {ink.plain_line("FOR ONE NIGHT ONLY, AS EVERY NIGHT", 274.0, 16.0, 480.0)}
    <g stroke="{black}" stroke-width="2" fill="{navy}">
    <path d="M190 297H128l16 16-16 16H190ZM810 297H872l-16 16 16 16H810Z" fill="{red}"/>
    <rect x="170" y="288" width="660" height="35"/>
    </g>
    {ink.plain_line(unicode.upper(title), 313.0, 22.0, 630.0, cream)}
    """
}

// This can't reach a clock, a file or a random number, so a script always gives the same poster.
pub fn print(script: Script, minute: Minute = dawn, has_frames: Bool = false) -> Text uses nothing {
  claim terminates

  record = night.perform(script, minute)
  title = script.title else "{script.sleepers.left} and {script.sleepers.right}"
  var top = billing.last_baseline + bill_gap, finest_hours: Html = ""
  if has_frames and frames.draw(script, record, top) is some(finest) {
    finest_hours = finest.svg
    top = finest.bottom + passage_gap
  }

  thefts = small_print.draw(record, script.sleepers, top)
  height = thefts.bottom + foot_margin

  // A browser needs both sizes, or it fits the poster to its window. The style lets the height
  // follow the width in a page that holds the SVG's text.
  svg: Html = """
    <svg xmlns="http://www.w3.org/2000/svg" viewBox="0 0 {poster_width} {height}"
      width="{poster_width}" height="{height}" style="height:auto" font-family="{ink.typeface}">
    <title>The Great Blanket Act: {title}</title>
    {border(height)}
    {masthead(title)}
    {stage.draw(record.blanket, minute)}
    {billing.draw(record.blanket, script.sleepers)}
    {finest_hours}{thefts.svg}
    </svg>

    """
  svg.xml()
}
