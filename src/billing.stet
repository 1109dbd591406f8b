// Who is billed as what. The colder sleeper gets the bigger letters.
import markup
import unicode
import ./blanket { Blanket, Drawing }
import ./flourish { Shape, Side }
import ./headline { Finish, Placing }
import ./ink
import ./script { Sleepers }

table Top   | preamble: Str                   | upper: Str       | lower: Str  | finish: Finish {
  icicle    | "under a single corner"         | "THE HUMAN"      | "ICICLE"    | :frosted
  shiver    | "at great personal cost"        | "THE INCREDIBLE" | "SHIVER"    | :midnight
  martyr    | "very nearly warm"              | "THE SILENT"     | "MARTYR"    | :midnight
  fair_draw | "for the first time in any bed" | "A PERFECTLY"    | "FAIR DRAW" | :midnight
  statues   | "without disturbing a stripe"   | "THE LIVING"     | "STATUES"   | :midnight
}

fn warmer_side(blanket: Blanket) -> Side {
  claim blanket.drawing(result).total() >= blanket.drawing(result.other()).total()

  if blanket.left.feet() >= blanket.right.feet() { :left } else { :right }
}

fn top_of_the_bill(blanket: Blanket) -> Top {
  // A draw is fair only if it's exact, and an icicle has nothing while the other has something.
  claim (result == :fair_draw)
    == (blanket.left.total() == blanket.right.total() and blanket.left.total() > 0)
  claim (result == :icicle) == ((blanket.left.total() == 0) != (blanket.right.total() == 0))

  // The statues have nothing between them, and a shiver has some, up to half of the other's share.
  claim (result == :statues) == (blanket.slack == blanket.length)
  claim (result == :shiver)
    == (0 < 2 * blanket.left.total() <= blanket.right.total()
      or 0 < 2 * blanket.right.total() <= blanket.left.total())

  (left, right) = (blanket.left.feet(), blanket.right.feet())
  (least, most) = (min(left, right), max(left, right))
  if most == 0 { return :statues }
  if least == most { return :fair_draw }
  if least == 0 { :icicle } else if least * 2 <= most { :shiver } else { :martyr }
}

table Speciality | title: Str {
  coiling        | "THE LIVING COCOON"
  tucking        | "THE PRIZE DAHLIA"
  muttering      | "THE MIDNIGHT ORATOR"
  rolling        | "THE GREAT STEAMROLLER"
}

table speciality_of(shape: Shape) -> Speciality {
  :coil(_)    => :coiling
  :tuck       => :tucking
  :letter(_)  => :muttering
  :roll(_, _) => :rolling
}

spec fn feet_spent(drawing: Drawing, kind: Speciality) -> Int {
  drawing.flourishes.sum(each => match (kind, each.shape) {
    (:coiling, :coil(_)) | (:tucking, :tuck) => each.feet
    (:muttering, :letter(_)) | (:rolling, :roll(_, _)) => each.feet
    else => 0
  })
}

// What most of a drawing's blanket went on.
fn speciality(drawing: Drawing) -> Speciality {
  claim every kind: Speciality { feet_spent(drawing, kind) <= feet_spent(drawing, result) }

  Speciality.all.max_by(kind => {
    drawing.flourishes.sum(each => if speciality_of(each.shape) == kind { each.feet } else { 0 })
  }) else panic("there are specialities")
}

// The lines of the bill, from the top down.
data Bill { opening: Text, title: Text, bridge: Text, top: Top }

fn Bill.new(blanket: Blanket, sleepers: Sleepers) -> Bill {
  top = top_of_the_bill(blanket)
  side = warmer_side(blanket)
  warmer = unicode.upper(sleepers.name(side))
  colder = unicode.upper(sleepers.name(side.other()))
  if top is :fair_draw | :statues {
    opening = "{warmer} and {colder},"
    return Bill { opening, title: "THE EQUILIBRISTS", bridge: "present, {top.preamble},", top }
  }

  Bill {
    opening: "{warmer} as",
    title: speciality(blanket.drawing(side)).title,
    bridge: "and, {top.preamble}, {colder} as",
    top,
  }
}

// The bill ends with its largest capitals, which stand here.
pub const last_baseline = 1448

pub fn draw(blanket: Blanket, sleepers: Sleepers) -> Html {
  bill = Bill(blanket, sleepers)
  title = Placing { baseline: 1138.0, size: 48.0, room: 840.0, finish: :scarlet }
  upper = Placing { baseline: 1274.0, size: 76.0, room: 840.0, finish: :midnight }
  lower = Placing {
    baseline: F64(last_baseline),
    size: 150.0,
    room: 850.0,
    finish: bill.top.finish,
  }

  """
    <g>
    <desc>{bill.opening} {bill.title} {bill.bridge} {bill.top.upper} {bill.top.lower}</desc>
    {ink.plain_line(bill.opening, 1074.0, 27.0, 780.0)}
    {headline.set(bill.title, title)}
    {ink.plain_line(bill.bridge, 1178.0, 24.0, 860.0)}
    {headline.set(bill.top.upper, upper)}
    {headline.set(bill.top.lower, lower)}
    </g>
    """
}
