// The shapes of the ornamental capitals: a Tuscan, with forked serifs and spurs at the waist. Each
// is 100 high, with y down. No bill needs a J or an X, so those haven't been cut.

pub type Part =
  | stem(Int)   // a thick upright with both its serifs and a jewel, centred on this x
  | crown(Int)  // the serif above a thick stroke
  | base(Int)   // the serif below one
  | tip(Int)    // the serif above a thin stroke
  | toe(Int)    // the serif below one
  | jewel(Int)  // a diamond at the waist
  | cut(Text)   // any other outline

// The part's outline, as SVG path data.
pub fn Part.outline(self) -> Text? {
  match self {
    :stem(x) => "M{x} 6q8-8 22-6v8q-10 1-10 12v23l7 7-7 7v23q0 11 10 12v8q-14 2-22-6"
      + "q-8 8-22 6v-8q10-1 10-12v-23l-7-7 7-7v-23q0-11-10-12v-8q14-2 22 6z"
    :crown(x) => "M{x} 6q8-8 22-6v8q-8 1-8 8h-25q-2-7-11-8v-8q14-2 22 6z"
    :base(x) => "M{x} 94q8 8 22 6v-8q-9-1-11-8h-25q0 7-8 8v8q14 2 22-6z"
    :tip(x) => "M{x} 4q6-6 16-4v8q-10 1-12 10h-9q0-9-11-10v-8q10-2 16 4z"
    :toe(x) => "M{x} 96q6 6 16 4v-8q-11-1-11-10h-9q-2 9-12 10v8q10 2 16-4z"
    :jewel(_) => none
    :cut(outline) => outline
  }
}

pub data Capital { width: Int, parts: List<Part> }

fn Capital.new(width: Int, take parts: List<Part>) -> Capital { Capital { width, parts } }

const bow: Part =
  :cut("M46-2C19-2 8 18 7 43l-7 7 7 7C8 82 19 102 46 102V92C34 92 32 76 32 50S34 8 46 8Z")

const right_bow: Part =
  :cut("M44-2C71-2 82 18 83 43l7 7-7 7C82 82 71 102 44 102V92C56 92 58 76 58 50S56 8 44 8Z")

const beak: Part = :cut("M45-2Q58-2 66 5L76-1V36H68Q64 8 45 8Z")
const chin: Part = :cut("M45 102Q62 102 80 92V66q0-5 7-5V53H48v8q9 0 9 6V86Q54 92 45 92Z")
const high_arm: Part = :cut("M30 0H78V31H70Q68 10 54 10H30Z")
const middle_arm: Part = :cut("M30 45H46Q53 45 54 34H61V66H54Q53 55 46 55H30Z")
const low_arm: Part = :cut("M30 100H80V66H72Q69 90 54 90H30Z")
const lobe: Part = :cut("M30 0H50C92 0 92 55 50 55H30V46H44C62 46 62 9 44 9H30Z")
const leg: Part = :cut("M44 50H58Q78 54 79 78Q80 92 90 90V98Q54 110 54 78Q54 55 44 55Z")
const tail: Part = :cut("M38 80Q56 72 66 94Q72 106 88 102Q82 118 64 114Q48 110 46 92Z")
const thin_upright: Part = :cut("M11 6H21V94H11Z")

const cup: Part =
  :cut("M10 10H34V68Q34 91 51 91Q69 91 69 66V10H79V66Q79 102 46 102Q10 102 10 68V57l-7-7 7-7Z")

const serpent: Part = :cut(
  "M36-2Q50-2 57 4L67-1V31H59Q55 8 37 8C21 8 19 27 38 34C62 43 72 52 72 71C72 92 56 102 39 102"
    + "Q24 102 14 95L3 101V65H11Q16 92 38 92C56 92 58 71 36 63C14 55 3 46 3 29C3 9 19-2 36-2Z"
)

pub fn capital(char: Char) -> Capital {
  match char {
    ' ' => Capital(26, [])
    'A' => Capital(96, [
      :cut("M36 0H58L88 94H62ZM36 0L46 6 21 94H11ZM24 64H64V73H22Z"),
      :toe(16),
      :base(74),
      :jewel(62),
    ])
    'B' => Capital(86, [
      :stem(22),
      lobe,
      :cut("M30 46H52C97 46 97 100 52 100H30V91H46C65 91 65 55 46 55Z"),
    ])
    'C' => Capital(78, [bow, beak, :cut("M45 102Q72 102 78 68L69 66Q64 92 45 92Z"), :jewel(19)])
    'D' => Capital(90, [:stem(22), right_bow, :jewel(71)])
    'E' => Capital(80, [:stem(22), high_arm, middle_arm, low_arm])
    'F' => Capital(76, [:stem(22), high_arm, middle_arm])
    'G' => Capital(87, [bow, beak, chin, :jewel(19)])
    'H' => Capital(96, [:stem(22), :stem(74), :cut("M30 45H66V55H30Z")])
    'I' => Capital(44, [:stem(22)])
    'K' => Capital(97, [
      :stem(22),
      :cut("M32 52L68 8H80L32 66ZM40 54L56 36 90 94H62Z"),
      :tip(74),
      :base(75),
    ])
    'L' => Capital(80, [:stem(22), low_arm])
    'M' => Capital(116, [
      thin_upright,
      :toe(16),
      :cut("M0 0H38L62 66 51 98 14 14Q12 9 0 8ZM80 6H90L56 98H51L52 80Z"),
      :stem(94),
    ])
    'N' => Capital(88, [
      thin_upright,
      :toe(16),
      :cut("M0 0H34L67 56V6H77V100H65L13 14Q10 9 0 8Z"),
      :tip(72),
      :jewel(49),
    ])
    'O' => Capital(90, [bow, right_bow, :jewel(19), :jewel(71)])
    'P' => Capital(82, [:stem(22), lobe])
    'Q' => Capital(90, [bow, right_bow, tail, :jewel(19), :jewel(71)])
    'R' => Capital(90, [:stem(22), lobe, leg])
    'S' => Capital(74, [serpent, :jewel(38)])
    'T' => Capital(86, [:stem(43), :cut("M0 0H30L43 6 56 0H86V34H78Q77 10 64 10H22Q9 10 8 34H0Z")])
    'U' => Capital(90, [cup, :crown(22), :tip(74), :jewel(22)])
    'V' => Capital(96, [:cut("M8 6H34L55 78 75 6H85L60 100H38Z"), :crown(22), :tip(80), :jewel(34)])
    'W' => Capital(138, [
      :cut("M8 6H33L49 76 63 28 57 6H82L98 76 117 6H127L103 100H82L68 47 54 100H33Z"),
      :crown(22),
      :crown(70),
      :tip(122),
      :jewel(31),
      :jewel(80),
    ])
    'Y' => Capital(92, [
      :cut("M8 6H35L53 42 71 6H82L58 54V90H34V56Z"),
      :crown(22),
      :tip(76),
      :base(47),
    ])
    'Z' => Capital(74, [
      :cut("M4 0H72V8L30 90H48Q63 90 66 66H74V100H0V92L42 10H28Q14 10 12 31H4Z"),
      :jewel(36),
    ])
    else => panic("every letter of the billing has been cut")
  }
}
