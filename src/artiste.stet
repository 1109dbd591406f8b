// The sleepers, seen from above. Each is drawn about their middle, with the blanket arriving from
// the left, at x = -reach.
import markup
import ./ink { black, cream, gold, red }

pub const height = 220.0
pub const half_width = 46.0
pub const reach = 44.0

pub table Mood | skin: Str | cheek: Str | shirt: Str | cap: Str {
  snug         | "#f6c9a0" | "#e8826f"  | "#fff6de"  | "#2f8577"
  cold         | "#c5e4f2" | "#93bfdf"  | "#eef8fc"  | "#6a9fcb"
}

// How much of the blanket is over a sleeper.
pub type Cover = cocoon | quilt | corner

fn features(mood: Mood) -> Html {
  match mood {
    :snug => "<path d='M-12 0q4 5 8 0M4 0q4 5 8 0M-2 6q2 2 4 0M-6 11q6 5 12 0' fill='none'/>"
    :cold => """
      <g fill="#fff"><circle cx="-7" r="4.8"/><circle cx="7" r="4.8"/></g>
      <path d="M-9 .5h.1M5 .5h.1" stroke-width="4"/>
      <path d="M-7.5 13l2.5-2 2.5 2 2.5-2 2.5 2 2.5-2 2.5 2" fill="none" stroke-width="1.2"/>
      <circle cy="6" r="2.7" fill="#d9534f" stroke-width="1"/>
      """
  }
}

fn head(mood: Mood, y: Int) -> Html {
  """
    <g transform="translate(0 {y})" fill="{mood.skin}">
    <circle cx="-19" cy="2" r="4"/><circle cx="19" cy="2" r="4"/><ellipse rx="19" ry="20"/>
    <path d="M-12 8h.1M12 8h.1" stroke="{mood.cheek}" stroke-width="7"/>
    {features(mood)}
    <path d="M-18-12C-16-44 26-46 36-12C28-20 22-22 17-22L18-12Z" fill="{mood.cap}"/>
    <path d="M-20-6Q0-12 20-6V-13Q0-20-20-13Z" fill="{cream}"/>
    <circle cx="36" cy="-8" r="5" fill="{cream}"/>
    </g>
    """
}

fn pillow(y: Int) -> Html {
  """
    <path transform="translate(0 {y})" fill="#e6dcc8"
      d="M-37-27Q0-20 37-27Q31 0 37 26Q0 20-37 26Q-31 0-37-27Z"/>
    """
}

fn nightshirt(mood: Mood) -> Html {
  """
    <g fill="{mood.skin}">
    <path d="M-13 60V88C-27 98-20 105-4 96V60ZM13 60V88C27 98 20 105 4 96V60Z"/>
    <circle cx="-24" cy="22" r="5"/><circle cx="24" cy="22" r="5"/>
    </g>
    <g fill="{mood.shirt}">
    <path d="M-29 18V-36Q-29-51-12-52H12Q29-51 29-36V18Z"/>
    <path d="M-19-32L-21 68Q0 73 21 68L19-32"/>
    <path d="M-13-48V67M-4.5-44V68M4.5-44V68M13-48V67" stroke="{mood.cap}" opacity=".6"/>
    <path d="M0-48L-9-39-15-52H15L9-39Z"/>
    </g>
    """
}

// Turns of blanket, from the toes up to the chin.
fn swaddling(mood: Mood) -> Html {
  var turns: Html = """
    <path d="M-2 50V66C-14 74-20 66-11 60V50ZM2 50V66C14 74 20 66 11 60V50Z" fill="{mood.skin}"/>
    """
  for turn, half in [17, 25, 31, 34, 35, 33, 28] {
    colour = [red, cream, gold, cream, red, cream, red][turn]
    turns.add("""
      <rect x="{-half}" y="-8" width="{2 * half}" height="16" rx="8" fill="{colour}"
        transform="translate(0 {50 - 11 * turn}) rotate({if turn % 2 == 0 { -8 } else { -2 }})"/>
      """)
  }

  turns
}

const quilt: Html = """
  <path d="M-46-9Q-34-12-32-40Q0-34 33-40Q38 20 31 80Q0 86-30 80Q-30 14-46 9Z" fill="{cream}"/>
  <path d="M-24-39L-13-37V82L-23 81ZM15-37L26-39Q29 20 25 81L15 82Z" fill="{red}" stroke="none"/>
  <path d="M-4-36H6V82H-4Z" fill="{gold}" stroke="none"/>
  <path d="M-32-40Q0-34 33-40M31 80Q0 86-30 80" fill="none"/>
  """

const corner: Html = """
  <path d="M-45-9L-22-13 12 4-22 15-45 9Z" fill="{cream}" stroke="none"/>
  <path d="M-37-10L-29-12V13L-37 11ZM-20-12L-12-8V12L-20 14Z" fill="{red}" stroke="none"/>
  <path d="M-4-4L12 4-4 9Z" fill="{gold}" stroke="none"/>
  <path d="M-45-9L-22-13 12 4-22 15-45 9" fill="none"/>
  """

const frost: Html = """
  <path fill="#d9f3ff" stroke-width="1" d="M-21 68l3 15 3-14ZM-3 71l3 19 3-19ZM15 69l3 11 3-12Z
    M-27 26l3 16 3-16ZM21 26l3 21 3-21ZM33-72l3 17 3-17Z"/>
  <path fill="none" stroke="#d9f3ff" d="M36-30l4 5-4 5 4 5-4 5M34 40l4 5-4 5 4 5-4 5
    M-34 44l-4 5 4 5-4 5 4 5M-36-38l-4 5 4 5-4 5"/>
  """

pub fn draw(mood: Mood, cover: Cover) -> Html {
  var figure: Html = match cover {
    :cocoon => "{pillow(-42)}{swaddling(mood)}{head(mood, -40)}"
    :quilt => "{pillow(-70)}{nightshirt(mood)}{quilt}{head(mood, -68)}"
    :corner => "{pillow(-70)}{nightshirt(mood)}{corner}{head(mood, -68)}"
  }

  if mood == :cold and cover == :corner { figure.add(frost) }

  """
    <g stroke="{black}" stroke-width="1.7" stroke-linejoin="round" stroke-linecap="round"
      aria-label="A {mood.name} sleeper, with a {cover.name}">
    {figure}
    </g>
    """
}
