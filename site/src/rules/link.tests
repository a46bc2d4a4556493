import ./library { called }
import ./sketches { Sketch, largest_piece }

test "a link brings back any piece whole" (sketch: Sketch) {
  fragment = fragment_for(sketch.piece())
  expect is_for_a_piece(fragment) and piece_in(fragment) == sketch.piece()
}

test "a link holds the largest piece" {
  piece = largest_piece()
  expect piece.calls.size == 700 * 32 and piece_in(fragment_for(piece)) == piece
}

test "a link that's cut short anywhere is refused, and never read as another piece" {
  fragment = fragment_for(called("Stedman Triples", "BPPS")).replace("piece=", "")
  for size in 0..fragment.size - 1 { expect piece_in("piece={fragment[..size]}") is none }
}

test "a link that was sent from the first version still opens" {
  sent =
    "piece=eyJ0aXRsZSI6IlN0ZWRtYW4gVHJpcGxlcyIsImJlbGxzIjo3LCJwbGFpbiI6IjMuMS43LjMuMS4zLjEuMy43"
      + "LjEuMy4xIiwiYm9iIjoiMy4xLjUuMy4xLjMuMS4zLjUuMS4zLjEiLCJzaW5nbGUiOiIzLjEuNTY3LjMuMS4zLjEuMy41"
      + "NjcuMS4zLjEiLCJsZWFkcyI6MiwiY2FsbHMiOiJCUFBTIn0="
  piece = piece_in(sent) else panic("it's refused")
  expect piece.title == "Stedman Triples" and piece.method == called(piece.title, "PP").method
  expect piece.calls.map((spot, call) => (spot.lead, spot.point, call.letter))
    == [(0, 0, "B"), (1, 1, "S")]
}
