// Draws the blanket, in feet, with one stripe to each foot.
import markup
import ./ink
import ./layout { Point, blanket_width, links_per_foot }

const colours: List<Text> = [ink.red, ink.cream, ink.red, ink.cream, ink.gold, ink.cream]

// A repeated flourish is rounded the same way each time. With four places, that can add up to most
// of a foot in the longest blanket.
fn path_through(joints: [Point]) -> Text {
  "M" + joints.map(joint => "{joint.x.to_fixed(6)},{(-joint.y).to_fixed(6)}").join(" ")
}

// `scale` is the poster's units to a foot. From very far away, the blanket is drawn wider than it
// is, so that it still shows.
pub fn draw(joints: [Point], scale: F64, id_prefix: Literal) -> Html {
  width = max(blanket_width, 2.0 / scale)
  has_hems = scale > 2.0  // From further away, they would blot out the colours.

  // Each stripe has its own hem, so that the blanket passes over itself where it crosses. It runs
  // one link under the next stripe, which leaves no gap at a sharp turn.
  var stripes = List<Html>()
  for foot in 0..(joints.size - 1) / links_per_foot {
    path = path_through(joints[foot * links_per_foot..].first_items(links_per_foot + 2))
    colour = colours[foot % colours.size]
    if has_hems {
      stripes.push("<path d='{path}' stroke-width='{width.to_fixed(2)}'/>")
    }

    stripes.push("<path d='{path}' stroke='{colour}'/>\n")
  }

  // A plain lining lies under the stripes, and shows when they're too fine to.
  """
    <g fill="none" stroke="{ink.black}" stroke-linejoin="round">
    <use href="#{id_prefix}blanket" x=".35" y=".45" opacity=".5" stroke-width="{width.to_fixed(2)}"/>
    <g stroke="{ink.cream}" stroke-width="{(width * 0.8).to_fixed(2)}">
    <path id="{id_prefix}blanket" d="{path_through(joints)}"/>
    </g>
    <g id="{id_prefix}stripes" stroke-width="{(width * 0.8).to_fixed(2)}">
    {stripes}</g>
    </g>
    """
}
