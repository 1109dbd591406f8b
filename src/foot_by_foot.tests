// A slow model of a night, which moves the blanket a foot at a time.
import ./flourish { Side }
import ./script { Script }

// A night is generated as turns of these.
pub table Act | text: Str       | noun: Str | feet: Int {
  nudge       | "roll 1"        | "roll"    | 1
  swerve      | "roll 7 left 9" | "roll"    | 7
  petal       | "tuck 5"        | "tuck"    | 5
  spiral      | "coil left 13"  | "coil"    | 13
  pause       | "kick left 80"  | ""        | 0
}

pub type Acts = List<Act> where 1 <= it.size <= 4
pub type ModelTurns = List<(Side, Acts)> where it.size <= 12
pub type ModelLength = Int where 1 <= it <= 40
pub type ModelPace = Int where 1 <= it <= 40

// One foot of a drawing. `flourish` tells its flourish from all the others.
data Foot { flourish: Int, noun: Text }

// Words the loss of these feet, newest first, by a sleeper who still has `kept`.
fn model_goods(lost: [Foot], kept: [Foot]) -> Text {
  var whole = Map<Text, Int>(), part = List<Text>()
  for at, foot in lost {
    if at > 0 and lost[at - 1] == foot { continue }
    if kept.has(foot) { part.push("part of a {foot.noun}") } else { whole.increment(foot.noun) }
  }

  items = whole.map((noun, count) => if count == 1 { "a {noun}" } else { "{count} {noun}s" }) + part
  last = items.size - 1
  if last == 0 { items[0] } else { "{items[..last].join(", ")} and {items[last]}" }
}

fn model_time(minute: Int) -> Text {
  hour = [10, 11, 12, 1, 2, 3, 4, 5][minute / 60]
  "{hour}.{(minute % 60).zero_pad(2)} {if minute < 120 { "p.m." } else { "a.m." }}"
}

const names: List<Text> = ["Ann", "Bob the Human Cannonball"]

// The first turn is on line 4.
pub fn model_script(length: ModelLength, pace: ModelPace, turns: [(Side, Acts)]) -> Script {
  var source = "sleepers {names[0]} and {names[1]}\nblanket {length}\npace {pace}\n"
  for (side, acts) in turns {
    source.add("{names[Int(side)]}: {acts.map(act => act.text).join(", ")}\n")
  }

  script.parse(source)
}

// A sleeper's greatest share so far, and when they first had it.
pub data Peak { minute: Int, feet: Int, caption: Text }

// What should be said of the night. `thefts` are as the poster has them, each after its time.
pub data Told {
  diary: Text,
  thefts: List<Text>,
  peaks: List<Peak?>,
  last_line: Text,
  is_fair: Bool,
}

pub fn tell(length: ModelLength, pace: ModelPace, turns: ModelTurns, minute: Int) -> Told {
  var piles = [List<Foot>(), List<Foot>()], slack: Int = length
  var diary = "", thefts = List<Text>(), peaks: List<Peak?> = [none, none]
  var shares = "{names[0]}, 0 ft. {names[1]}, 0 ft. Slack, {length} ft."
  for taken, (side, acts) in turns {
    if taken * pace > minute { break }
    (own, other) = if side == :left { (0, 1) } else { (1, 0) }
    var lost = List<Foot>(), got = 0
    for at, act in acts {
      for _ in 0..act.feet {
        if slack > 0 { slack -= 1 } else { lost.push(piles[other].pop() else break) }
        piles[own].push(Foot { flourish: 4 * taken + at, noun: act.noun })
        got += 1
      }
    }

    (time, asked, feet) = (model_time(taken * pace), acts.sum(act => act.feet), piles[own].size)
    if feet > (peaks[own]?.feet else 0) {
      peaks[own] = Peak { minute: taken * pace, feet, caption: "{names[own]}, {feet} ft at {time}" }
    }

    shares = "{names[0]}, {piles[0].size} ft. {names[1]}, {piles[1].size} ft. Slack, {slack} ft."
    diary.add("{time}, line {taken + 4}: {names[own]} asked for {asked} ft and got {got} ft. ")
    diary.add("{shares}\n")
    if lost.is_empty() { continue }
    goods = model_goods(lost, piles[other])
    theft = "{names[own]} took {lost.size} ft from {names[other]}: {goods}."
    diary.add("  {theft}\n")
    thefts.push("{time} {theft}")
  }

  for at, peak in peaks {
    diary.add("Finest hour: {peak?.caption else "{names[at]}, none."}\n")
  }

  now = if minute == 480 { "dawn" } else { model_time(minute) }
  last_line = "At {now}: {shares} In all, {length} ft, as at bedtime."
  is_fair = piles[0].size == piles[1].size and slack < length
  Told { diary: "{diary}{last_line}\n", thefts, peaks, last_line, is_fair }
}
