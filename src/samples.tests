// Nights and blankets for tests to start from.
import ./blanket { Blanket }
import ./flourish { Angle, Shape, Side }
import ./night { Record }
import ./script { Script, Sleepers }
import ./time_of_night { Minute, dawn }

pub const ann_and_bob = Sleepers { left: "Ann", right: "Bob" }

// Ann and Bob's night on this many feet of blanket. The `turns` begin on line 3.
pub fn source_of(feet: Int, turns: Str) -> Text { "sleepers Ann and Bob\nblanket {feet}\n{turns}" }

pub fn script_of(feet: Int, turns: Str) -> Script { script.parse(source_of(feet, turns)) }

pub fn record_of(feet: Int, turns: Str, minute: Minute = dawn) -> Record {
  night.perform(script_of(feet, turns), minute)
}

pub type SomeFeet = Int where 1 <= it <= 300

// In each step, a sleeper kicks and then draws.
pub type Tosses = List<(Side, Angle, Shape, SomeFeet)>

pub fn tossed(length: SomeFeet, steps: Tosses) -> Blanket {
  var blanket = Blanket(length)
  for (side, degrees, shape, feet) in steps {
    blanket.kick(side, degrees)
    blanket.draw(side, shape, feet)
  }

  blanket
}
