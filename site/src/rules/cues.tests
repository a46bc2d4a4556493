import ./library { called }
import ./ringing { ring }
import ./sketches { largest_piece, made_up }

test "a call that covers two changes brings up the row after both" {
  expect cues_of(ring(called("Grandsire Doubles", "PS")), 5) == [
    Cue { lead: 2, call: "Single", cue_number: 17, cue_row: "43152", new_row: "14325", place: 5 },
  ]
}

// The bob alters changes 3 to 5, and the single only the last of those.
fn late_single(plain: Str, leads: Int, calls: Str) -> Ringing {
  (bob, single) = ("{plain[..4]}12.12.12", "{plain[..8]}34")
  ring(made_up(4, plain, bob: bob, single: single, leads: leads, calls: calls))
}

test "a call is said two rows before its own first change, and not the other call's" {
  cues = cues_of(late_single("x14.x14.x", 2, "BS"), 4)
  expect cues.map(cue => (cue.call, cue.cue_number)) == [("Bob", 1), ("Single", 8)]
}

test "a call isn't printed if the bells stop in its point, but before it alters anything" {
  ringing = late_single("x34.x34.x", 1, "S")
  expect ringing.changes() == 4 and cues_of(ringing, 4).is_empty()
}

test "the largest piece has a cue for every call" {
  cues = cues_of(ring(largest_piece()), 12)
  expect cues.map(cue => cue.cue_number) == List.filled_by(700 * 32, call => 2 * call)
}
