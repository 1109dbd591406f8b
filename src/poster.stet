// Puts the poster together. It's 1,000 units wide.
import markup
import ./ink { black, paper, red }
import ./night
import ./script { Script }
import ./stage

fn border(height: Int) -> Html {
  """
    <rect width="1000" height="{height}" fill="{paper}"/>
    <g fill="none">
    <rect x="21" y="21" width="958" height="{height - 42}" stroke="{red}" stroke-width="18"/>
    <rect x="21" y="21" width="958" height="{height - 42}" stroke="{paper}" stroke-width="6"
      stroke-dasharray="0 18" stroke-linecap="round"/>
    <rect x="36" y="36" width="928" height="{height - 72}" stroke="{black}" stroke-width="2"/>
    </g>
    """
}

// This can't reach a clock, a file or a random number, so a script always gives the same poster.
pub fn print(script: Script) -> Text uses nothing {
  dawn = night.perform(script)
  height = 1500
  svg: Html = """
    <svg xmlns="http://www.w3.org/2000/svg" viewBox="0 0 1000 {height}"
      font-family="{ink.typeface}">
    <title>The Great Blanket Act</title>
    {border(height)}
    {ink.plain_line("POSITIVELY FOR ONE NIGHT ONLY, AS EVERY NIGHT", 72.0, 18.0, 860.0)}
    {stage.draw(dawn.blanket)}
    </svg>

    """
  svg.xml()
}
