import ./cues { cues_of }
import ./ringing { ring }
import ./sketches { Sketch, made_up }

test "each call on the sheet is shouted in the row that the sheet gives" (sketch: Sketch) {
  ringing = ring(sketch.small_piece())

  // Calls that alter the first two rows are both said in the opening one.
  for cue in cues_of(ringing, 1).filter(cue => cue.cue_number > 0) {
    expect call_in_the_air(ringing, cue.cue_number)?.label == cue.call
  }
}

test "a call that's still in the air doesn't drown the next" {
  ringing = ring(made_up(4, "x14x14x14", bob: "x14x12x12", single: "x14x34x34", calls: "BS"))
  shouts = List.filled_by(7, row => "{call_in_the_air(ringing, row)?.letter else "-"}")
  expect shouts.join("") == "--BBSSS"
}
