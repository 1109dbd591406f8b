import ./foot_by_foot { ModelLength, ModelPace, ModelTurns, model_script }
import ./page { found, printed_lines }
import ./poster
import ./samples { script_of }
import ./time_of_night { dawn }

// A stage's sky, blanket and sleepers, with the ids that the main stage has.
fn picture(svg: Str) -> Text {
  found(svg, "<clipPath", `stroke-width="2.5"`)[0].replace("left-", "").replace("right-", "")
}

test "each frame shows what --at would, for the finest hour that the model finds" (
  length: ModelLength,
  pace: ModelPace,
  turns: ModelTurns,
  earlier: Minute,
) {
  parsed = model_script(length, pace, turns)
  for minute in [dawn, earlier] {
    peaks = foot_by_foot.tell(length, pace, turns, minute).peaks.filter_map(peak => peak)
    shown = poster.print(parsed, minute, has_frames: true).split_text(`-frame">`).list()[1..]
    expect shown.size == peaks.size
    for at, peak in peaks {
      caption = printed_lines(shown[at].cut_text("</g>").0).map(row => row.text).join(" ")
      expect caption == peak.caption
      expect picture(shown[at]) == picture(poster.print(parsed, peak.minute))
    }
  }
}

// Where each caption is centred, and its words.
fn captions(turns: Str) -> List<(F64, Text)> {
  parsed = script_of(2000, turns)
  drawn = draw(parsed, night.perform(parsed), 0) else return []
  printed_lines(drawn.svg.text())[1..]
    .map(row => (((row.left + row.right) / 2.0).round(), row.text))
}

test "the left sleeper's frame comes first, though their hour came later" {
  expect captions("Bob: tuck 1500\nAnn: tuck 600")
    == [(274.0, "Ann, 600 ft at 10.10 p.m."), (726.0, "Bob, 1,500 ft at 10.00 p.m.")]
}

test "a lone frame is centred" {
  name = each("Ann", "Bob")
  expect captions("{name}: tuck 9") == [(500.0, "{name}, 9 ft at 10.00 p.m.")]
}

test "a night of statues has no frames, and no room is made for them" {
  parsed = script_of(9, "Ann: snore")
  expect poster.print(parsed, has_frames: true) == poster.print(parsed)
}
