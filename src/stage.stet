// The picture in the middle of the poster: a four-poster bed under the sky, with the blanket on it.
import markup
import math { pi }
import vectors { vec2 }
import ./artiste { Cover, Mood }
import ./blanket { Blanket }
import ./flourish { Side }
import ./ink { black, cream, gold, navy, red, twilight }
import ./layout { Point }
import ./places
import ./stripes
import ./time_of_night { Minute, dawn }

// The bed's measurements, in the poster's units. The frames are placed by them too.
const left_post = 72
const right_post = 928
const post_width = 32
pub const bed_centre = (left_post + right_post) / 2
pub const bed_width = right_post - left_post + post_width
pub const between_posts = right_post - left_post - post_width
pub const canopy_top = 336
pub const bed_foot = 1057

// The part of the bed that's clear of its canopy, its posts and the sun or moon.
const room: Point = vec2(780.0, 550.0)
const middle: Point = vec2(F64(bed_centre), 687.0)

// `scale` is the poster's units to a foot, and `focus` is the point that's put in the middle.
data Camera { scale: F64, focus: Point }

fn Camera.showing(points: [Point]) -> Camera {
  var low = points[0], high = points[0]
  for point in points {
    low = low.min(point)
    high = high.max(point)
  }

  size = high - low + vec2(layout.blanket_width, layout.blanket_width)
  Camera { scale: min(room.x / size.x, room.y / size.y), focus: low.mix(high, 0.5) }
}

fn Camera.frame(self, scene: Html) -> Html {
  """
    <g transform="translate({middle.x} {middle.y}) scale({@scale.to_fixed(6)})
      translate({(-@focus.x).to_fixed(3)} {@focus.y.to_fixed(3)})">
    {scene}
    </g>
    """
}

const sun: Html = """
  <g fill="#f08a5a" opacity=".13"><ellipse cx="500" cy="1050" rx="560" ry="290"/></g>
  <g fill="#f08a5a" opacity=".17"><ellipse cx="500" cy="1050" rx="370" ry="200"/></g>
  <g fill="#f5a04e" opacity=".28"><ellipse cx="500" cy="1050" rx="215" ry="130"/></g>
  <circle cx="500" cy="1075" r="112" fill="none" stroke="{gold}" stroke-width="20"
    stroke-dasharray="3 8"/>
  <circle cx="500" cy="1075" r="98" fill="{gold}"/>
  """

// It hangs low, where the sun will rise, since the blanket may cover any other part of the sky.
const moon: Html = """
  <g aria-label="The moon" transform="translate(500 990)" fill="{cream}">
  <circle r="120" opacity=".04"/><circle r="72" opacity=".06"/><circle r="42" opacity=".08"/>
  <path d="M0-27A27 27 0 1 0 27 0A20 20 0 1 1 0-27Z"/>
  </g>
  """

fn sky(minute: Minute, id_prefix: Literal) -> Html {
  var parts = List<Html>()
  for ray in -7..=7 {
    parts.push("<path d='M0 0-46-880H46Z' transform='translate(500 1040) rotate({ray * 12})'/>\n")
  }

  // Steps of an irrational size scatter the stars evenly, and the same way every night.
  for star in 1..=46 {
    (across, down) = (F64(star) * 0.7548777, F64(star) * 0.5698403)
    (x, height) = (across - across.floor(), down - down.floor())
    radius = 3.5 + 1.5 * (F64(star) * pi * 0.37).sin()
    parts.push(ink.star(100.0 + 800.0 * x, 410.0 + 440.0 * height * height, radius, "#6f7f96"))
  }

  """
    <clipPath id="{id_prefix}sky"><rect x="76" y="350" width="848" height="670"/></clipPath>
    <g clip-path="url(#{id_prefix}sky)" fill="{twilight}">
    <rect x="76" y="350" width="848" height="670" fill="{navy}"/>
    {parts}
    {if minute == dawn { sun } else { moon }}
    </g>
    """
}

fn canopy() -> Html {
  Html.join(List.filled_by(17, flap => {
    shape = "M{75 + 50 * flap} 346h50v26a25 22 0 0 1-50 0Z"
    drawn: Html = "<path d='{shape}' fill='{if flap % 2 == 0 { red } else { cream }}'/>\n"
    drawn
  }))
}

fn bedpost(x: Int) -> Html {
  twists = List.filled_by(21, twist => "M-11 {362 + 32 * twist}l22-16v16l-22 16Z").join("")
  (edge, ball) = (-post_width / 2, bed_foot - 11)
  """
    <g transform="translate({x} 0)" fill="{gold}">
    <rect x="-11" y="340" width="22" height="690"/>
    <path d="{twists}" fill="{red}" stroke-width="1.2"/>
    <path d="M-6 332C-24 318-8 308 0 292C8 308 24 318 6 332Z"/>
    <rect x="{edge}" y="331" width="{post_width}" height="19" rx="4"/>
    <circle cy="{ball}" r="11"/><rect x="{edge}" y="1016" width="{post_width}" height="21" rx="4"/>
    </g>
    """
}

fn pose(blanket: Blanket, side: Side, is_wound: Bool) -> (Mood, Cover) {
  // A sleeper is cold just when they have less than half of what has been drawn.
  claim (result.0 == :cold) == (2 * blanket.drawing(side).total() < blanket.length - blanket.slack)

  (own, other) = (blanket.drawing(side).feet(), blanket.drawing(side.other()).feet())
  mood: Mood = if own < other { :cold } else { :snug }
  (mood, if is_wound { :cocoon } else if own * 2 <= other { :corner } else { :quilt })
}

// The sleepers are to the blanket's scale, unless that would make them too small to see.
const sleeper_feet = 29.0
const smallest_sleeper = 130.0

pub const frame_scale = 0.49

// Where a stage stands on the poster, and how large. Each needs its own ids, or its blanket would
// cast another's shadow.
pub table Venue | id_prefix: Literal | scale: F64 {
  main_stage    | ""                 | 1.0
  left_frame    | "left-"            | frame_scale
  right_frame   | "right-"           | frame_scale
}

pub fn draw(blanket: Blanket, minute: Minute, venue: Venue = :main_stage) -> Html {
  laid = layout.lay_out(blanket)
  unit = max(sleeper_feet, smallest_sleeper / Camera.showing(laid.joints).scale) / artiste.height
  extent = vec2(artiste.half_width, artiste.height / 2.0).scale(unit)
  var sleepers = List<Html>(), corners = List<Point>()
  for at, place in places.choose(blanket, laid, unit) {
    side = Side.all[at]
    (mood, cover) = pose(blanket, side, laid.end(side).is_wound)
    corners.extend([place.at - extent, place.at + extent])
    sleepers.push("""
      <g transform="translate({place.at.x.to_fixed(3)} {(-place.at.y).to_fixed(3)})
        scale({(place.away * unit).to_fixed(4)} {unit.to_fixed(4)})">
      {artiste.draw(mood, cover)}
      </g>
      """)
  }

  camera = Camera.showing(laid.joints + corners)
  scene: Html =
    "{stripes.draw(laid.joints, camera.scale * venue.scale, venue.id_prefix)}\n{sleepers}"
  """
    {sky(minute, venue.id_prefix)}
    {camera.frame(scene)}
    <g stroke="{black}" stroke-width="2.5" stroke-linejoin="round">
    {canopy()}
    <path d="M76 {canopy_top}H924v11H76ZM76 1020H924v13H76Z" fill="{gold}"/>
    {bedpost(left_post)}
    {bedpost(right_post)}
    </g>
    """
}
