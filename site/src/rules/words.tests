import ./library { called, first_piece }
import ./ringing { ring }
import ./row { Row }
import ./sketches { Sketch, every_spot, letters_of }

fn said(piece: Piece, bell: Int) -> Text {
  words_of(piece, bell).values().map(word => word.text(piece.method.bells)).join(" ")
}

test "each bell has its own words for the same calls" {
  expect [6, 2, 1].map(bell => said(first_piece(), bell))
    == ["W B sB sT", "I H sW sF", "1 1:2 s1 s1"]
}

test "a position is in the row that ends the point, even if the bells stop sooner" {
  // Row 39 is rounds, and row 40 would be 12354.
  piece = called("Grandsire Doubles", "BSSS")
  expect ring(piece).changes() == 39 and said(piece, 5) == "B sH sB sF"
}

// The slow way to a position, which rings whole rows from the start with this call at the spot.
fn position_if_called(take piece: Piece, spot: Spot, call: Call, bell: Int) -> Position? {
  if not piece.allows(spot, call) { return none }
  piece.place(spot, call)
  var row = Row.rounds(piece.method.bells)
  for index in 0..piece.last_row_of(spot) { row = row.after(piece.change_at(index)) }

  Position { call, place: row.place_of(bell) }
}

test "the words are those that trying each call at every earlier point gives" (
  sketch: Sketch,
  pick: u8,
) {
  piece = sketch.small_piece()
  bell = 1 + pick % piece.method.bells
  var expected = List<(Spot, Word)>(), since = List<Spot>()
  for spot in every_spot(piece) {
    since.push(spot)
    call = piece.call_at(spot) else continue
    position = position_if_called(piece, spot, call, bell) else panic("the call is there")
    nth = since.count(other => position_if_called(piece, other, call, bell) == position)
    expected.push((spot, Word { position, nth }))
    since.clear()
  }

  expect words_of(piece, bell).map((spot, word) => (spot, word)) == expected
}

test "a piece's words give back its calls" (sketch: Sketch, pick: u8) {
  piece = sketch.piece()
  bell = 1 + pick % piece.method.bells
  again = piece_called(piece.title, piece.method, words_of(piece, bell).values(), bell)
  expect (again.title, again.method, again.calls) == (piece.title, piece.method, piece.calls)
  expect again.leads == (piece.calls.keys().map(spot => spot.lead + 1).max() else 1)
}

test "a call can come up in the last lead that there's room for, and no later" {
  (method, home) = (first_piece().method, Position { call: :bob, place: 5 })
  piece = piece_called("", method, [Word { position: home, nth: 140 }], 6)
  expect letters_of(piece) == "P".repeat(699) + "B"
  expect piece_called("", method, [Word { position: home, nth: 141 }], 6) fails Mistake {
    message: "Call 1 doesn't come up within 700 leads.",
  }
}
