// Helps tests to read the blanket and the sleepers back from a stage's SVG.
import vectors { vec2 }
import ./blanket { Blanket }
import ./layout { Point }
import ./page { found }
import ./samples { record_of }
import ./stage
import ./time_of_night { dawn }

fn read_pair(text: Str) -> Point {
  [x, y] = text.replace(",", " ").words().filter_map(word => word.to_float()) else panic("a pair")
  vec2(x, y)
}

// A sleeper as they're drawn. `label` has their mood and their cover.
pub data Figure { label: Text, at: Point, scale: Point }

// What the SVG shows, with y down. `blanket` runs from the left sleeper's end to the right one's.
pub data Picture { blanket: List<Point>, figures: List<Figure>, zoom: F64, shift: Point }

pub fn read_picture(blanket: Blanket) -> Picture {
  svg = stage.draw(blanket, dawn)
  [camera] = found(svg.text(), "translate(500 687) scale(", `">`) else panic("there's one camera")
  var figures = List<Figure>()
  for group in svg.text().split_text(`<g transform="translate(`) {
    [label] = found(group, `aria-label="A `, `"`) else continue
    scale = read_pair(found(group, "scale(", ")")[0])
    figures.push(Figure { label, at: read_pair(group.cut(')').0), scale })
  }

  Picture {
    blanket: found(svg.text(), `id="blanket" d="M`, `"`)[0].words().map(read_pair),
    figures,
    zoom: camera.cut(')').0.to_float() else panic("a scale"),
    shift: read_pair(found(camera, "translate(", ")")[0]),
  }
}

// Whether the blanket ends at the figure's edge, or under them if they're wound in it.
pub fn Figure.holds(self, end: Point) -> Bool {
  edge = @at - vec2(44.0 * @scale.x, 0.0)
  (edge - end).length() < 0.01 or (@label.ends_with("cocoon") and (@at - end).length() < 0.01)
}

// Whether the two ends are held by different figures, whose labels begin with these words.
pub fn Picture.shows(self, left: Str, right: Str) -> Bool {
  @figures.size == 2 and [(0, 1), (1, 0)].any(((one, other)) => {
    @figures[one].label.starts_with(left)
      and @figures[one].holds(@blanket[0])
      and @figures[other].label.starts_with(right)
      and @figures[other].holds(@blanket[@blanket.size - 1])
  })
}

pub fn picture_of(feet: Int, turns: Str) -> Picture { read_picture(record_of(feet, turns).blanket) }

// The figures' labels, from the left of the picture to its right.
pub fn Picture.line_up(self) -> List<Text> {
  @figures.sorted_by(figure => figure.at.x).map(figure => copy figure.label)
}

pub const wound = "snug sleeper, with a cocoon"
pub const covered = "snug sleeper, with a quilt"
pub const frozen = "cold sleeper, with a corner"

// The first sleeper named is drawn first.
pub fn Picture.has_first_on_left(self) -> Bool { @figures[0].at.x < @figures[1].at.x }
