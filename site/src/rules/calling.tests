import ./library { called }
import ./ringing { ring }

test "a call that covers two changes brings up the row after both" {
  expect calling_of(ring(called("Grandsire Doubles", "PS")), 5) == [
    Cue { lead: 2, call: "Single", cue_number: 17, cue_row: "43152", new_row: "14325", place: 5 },
  ]
}
