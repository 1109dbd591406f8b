// Tells the night in plain text, a turn at a time, in the same words as the poster.
import ./flourish { Side }
import ./night { Entry, Record }
import ./script { Script, Sleepers }
import ./time_of_night { Minute, clock_time }
import ./wording { finest_share, in_feet, printed_name, reckoning, standings, theft_report }

fn turn_line(entry: Entry, sleepers: Sleepers) -> Text {
  turn = entry.turn
  asked = turn.movements.sum(movement => movement.feet_asked())
  "{clock_time(entry.minute)}, line {turn.line}: {printed_name(sleepers, turn.side)} "
    + "asked for {in_feet(asked)} and got {in_feet(entry.gained)}. "
    + standings(entry.shares, sleepers)
}

fn finest_line(record: Record, sleepers: Sleepers, side: Side) -> Text {
  finest = record.finest_hour(side) else return "Finest hour: {printed_name(sleepers, side)}, none."
  "Finest hour: {finest_share(finest, sleepers, side)}"
}

// Like the poster, this can't reach a clock, a file or a random number.
pub fn print(script: Script, minute: Minute) -> Text uses nothing {
  claim terminates

  record = night.perform(script, minute)
  var lines = List<Text>()
  for entry in record.entries {
    lines.push(turn_line(entry, script.sleepers))
    if theft_report(entry, script.sleepers) is some(report) { lines.push("  {report}") }
  }

  for side in Side.all { lines.push(finest_line(record, script.sleepers, side)) }
  lines.push(reckoning(record, script.sleepers))
  "{lines.join("\n")}\n"
}
