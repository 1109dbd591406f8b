// A slow model of `mirror`, which copies out a script's words as its author would have had to.
import ./diary
import ./flourish { Side }
import ./poster
import ./script { Script }
import ./time_of_night { Minute, dawn }

table Phrase | text: Str {
  mirror     | "mirror"
  echo       | "mirror 2 times"
  retort     | "retort"
  swerve     | "roll 7 left 50"
  spiral     | "coil right 13"
  pause      | "kick left 80"
  petal      | "tuck 5"
  remark     | "mutter \"i\", mutter \"no\""
  rest       | "snore"
}

type Phrases = List<Phrase> where 1 <= it.size <= 3
type Round = List<(Side, Phrases)> where 1 <= it.size <= 3
type Count = Int where 1 <= it <= 3
type Repeats = List<(Count, Round)> where it.size <= 3
type Length = Int where 1 <= it <= 300

const retort = "kick right 30, mirror, coil left 2"

fn swapped(words: Str) -> Text {
  words.replace("left", "?").replace("right", "left").replace("?", "right")
}

// The movements that some words stand for, given those of the other's latest turn.
fn copied_words(words: Str, latest: [Text]) -> List<Text> {
  words.split_text(", ").flat_map(word => match word {
    "mirror" => latest.map(swapped)
    "mirror 2 times" => copied_words("mirror, mirror", latest)
    "retort" => copied_words(retort, latest)
    else => ["{word}"]
  })
}

// A turn that's taken, and the line of the script with mirrors that it's on.
data Taken { line: Int, side: Side, words: Text }

// The turns written out, or else the line of the first one that can't be.
type Copied = turns(List<Text>) | fault(Int)

fn copy_out(night: [Taken]) -> Copied {
  var latest = [List<Text>(), List<Text>()], turns = List<Text>()
  for Taken { line, side, words } in night {
    other = copy latest[1 - Int(side)]
    is_mirror = words.contains("mirror") or words.contains("retort")
    movements = copied_words(words, other)
    size = movements.sum(movement => if movement == "mutter \"no\"" { 2 } else { 1 })
    if (is_mirror and other.is_empty()) or size > 10_000 { return :fault(line) }
    turns.push("{side.name}: {movements.join(", ")}")
    latest[Int(side)] = movements
  }

  :turns(turns)
}

// The night with mirrors and the one by hand, or none if it's rightly refused.
fn both_ways(length: Length, opener: Side?, repeats: Repeats) -> (Script, Script)? {
  bed = "sleepers left and right\nblanket {length}\npace 15\n"
  var lines: List<Text> = ["habit retort: {retort}"], night = List<Taken>()

  // Without an opening turn, most nights would be refused at their first mirror.
  if opener is some(side) {
    lines.push("{side.name}: roll 9 right 20")
    night.push(Taken { line: 5, side, words: "roll 9 right 20" })
  }

  for (count, turns) in repeats {
    lines.push("repeat {count}")
    var round = List<Taken>()
    for (side, phrases) in turns {
      words = phrases.map(phrase => phrase.text).join(", ")
      lines.push("{side.name}: {words}")
      round.push(Taken { line: 3 + lines.size, side, words })
    }

    lines.push("end")
    for _ in 0..count { night.extend(round) }
  }

  source = bed + lines.join("\n")
  copied = copy_out(night)
  mirrored = script.parse(source) catch mistake {
    expect copied == :fault(mistake.line)
    return none
  }

  :turns(turns) = copied else panic("the script should have been refused")
  var by_hand = script.parse(bed + turns.join("\n"))

  // A round that's copied out goes on new lines, but the diary gives those of the repeat.
  for at, taken in night { by_hand.turns[at].line = taken.line }
  (mirrored, by_hand)
}

// This draws no posters, so that there's time for many nights.
test "a night with mirrors has the turns and the diary of that night written out by hand" (
  length: Length,
  opener: Side?,
  repeats: Repeats,
  earlier: Minute,
) {
  (mirrored, by_hand) = both_ways(length, opener, repeats) else return
  expect mirrored.turns == by_hand.turns
  for minute in [dawn, earlier] {
    expect diary.print(mirrored, minute) == diary.print(by_hand, minute)
  }
}

test "a night with mirrors has the poster of that night written out by hand" {
  repeats: Repeats = [
    (1, [(:right, [:mirror, :remark]), (:left, [:pause, :echo])]),
    (3, [(:right, [:retort, :petal]), (:left, [:spiral, :mirror, :rest]), (:left, [:swerve])]),
  ]
  (mirrored, by_hand) = both_ways(300, :left, repeats) else panic("the night is sound")
  minute = each(15, 100, dawn)
  expect poster.print(mirrored, minute, true) == poster.print(by_hand, minute, true)
}
