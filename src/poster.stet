// Puts the poster together. It's 1,000 units wide, and as long as what's below the bill makes it.
import markup
import unicode
import ./billing
import ./frames
import ./headline { Placing }
import ./ink { black, cream, gold, navy, paper, red }
import ./night
import ./script { Script }
import ./small_print
import ./stage
import ./time_of_night { Minute, dawn }

fn border(height: Int) -> Html {
  """
    <rect width="1000" height="{height}" fill="{paper}"/>
    <g fill="none">
    <rect x="21" y="21" width="958" height="{height - 42}" stroke="{red}" stroke-width="18"/>
    <rect x="21" y="21" width="958" height="{height - 42}" stroke="{paper}" stroke-width="6"
      stroke-dasharray="0 18" stroke-linecap="round"/>
    <rect x="36" y="36" width="928" height="{height - 72}" stroke="{black}" stroke-width="2"/>
    </g>
    """
}

fn masthead(title: Str) -> Html {
  var stars = List<Html>()
  for side in [-1.0, 1.0] {
    for (x, y, radius) in [(250.0, 104.0, 11.0), (312.0, 106.0, 17.0), (394.0, 108.0, 27.0)] {
      stars.push(ink.star(500.0 + side * x + 2.0, y + 2.0, radius, black))
      stars.push(ink.star(500.0 + side * x, y, radius, gold))
    }
  }

  upper = Placing { baseline: 108.0, size: 50.0, room: 500.0, finish: :midnight, arch: 1900.0 }
  lower = Placing { baseline: 226.0, size: 92.0, room: 820.0, finish: :scarlet, arch: 1800.0 }
  """
    {stars}
    {headline.set("THE GREAT", upper)}
    {headline.set("BLANKET ACT", lower)}
    {ink.plain_line("FOR ONE NIGHT ONLY, AS EVERY NIGHT", 274.0, 16.0, 480.0)}
    <g stroke="{black}" stroke-width="2" fill="{navy}">
    <path d="M190 297H128l16 16-16 16H190ZM810 297H872l-16 16 16 16H810Z" fill="{red}"/>
    <rect x="170" y="288" width="660" height="35"/>
    </g>
    {ink.plain_line(unicode.upper(title), 313.0, 22.0, 630.0, cream)}
    """
}

// This can't reach a clock, a file or a random number, so a script always gives the same poster.
pub fn print(script: Script, minute: Minute = dawn, has_frames: Bool = false) -> Text uses nothing {
  claim terminates

  record = night.perform(script, minute)
  title = script.title else "{script.sleepers.left} and {script.sleepers.right}"
  var top = 1526, finest_hours: Html = ""
  if has_frames and frames.draw(script, record, top) is some(finest) {
    finest_hours = finest.svg
    top = finest.bottom + 34
  }

  thefts = small_print.draw(record, script.sleepers, top)
  height = thefts.bottom + 56

  // A browser needs both sizes, or it fits the poster to its window. The style lets the height
  // follow the width in a page that holds the SVG's text.
  svg: Html = """
    <svg xmlns="http://www.w3.org/2000/svg" viewBox="0 0 1000 {height}"
      width="1000" height="{height}" style="height:auto" font-family="{ink.typeface}">
    <title>The Great Blanket Act: {title}</title>
    {border(height)}
    {masthead(title)}
    {stage.draw(record.blanket, minute)}
    {billing.draw(record.blanket, script.sleepers)}
    {finest_hours}{thefts.svg}
    </svg>

    """
  svg.xml()
}
