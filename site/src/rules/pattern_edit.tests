import ./library { called }
import ./method { Call }
import ./notation { read_pairs, read_places }
import ./reshaping { with_change, with_plain_lead, without_step }
import ./sketches { largest_piece, letters_of, made_up, reshaped }

test "calls stay at the lead's end when a point is added at the half lead" {
  piece = called("Plain Bob Minor", "BPS")
  method = with_change(piece.method, 5, :bob, read_pairs("1-2 4-5", 6))
  expect letters_of(reshaped(piece, method)) == "PBPPPS"
}

test "a call that no longer alters anything is dropped" {
  piece = called("Plain Bob Minor", "BPS")
  method = with_change(piece.method, 11, :bob, read_pairs("3-4 5-6", 6))
  expect letters_of(reshaped(piece, method)) == "PPS"
  expect reshaped(piece, without_step(piece.method, 11)).calls.is_empty()
}

test "calls keep their points when an earlier change is removed" {
  piece = called("Stedman Triples", "BPPS")
  expect letters_of(reshaped(piece, without_step(piece.method, 0))) == "BPPS"
}

test "calls don't jump to another point when theirs is removed" {
  piece = called("Stedman Triples", "BPPS")
  expect letters_of(reshaped(piece, without_step(piece.method, 2))) == "PS"
  expect letters_of(reshaped(piece, without_step(piece.method, 8))) == "BP"
}

test "a shorter lead doesn't hand the calls of the part that it lost to the part that it kept" {
  piece = called("Stedman Triples", "BPPS")
  shorter = with_plain_lead(piece.method, read_places("1.3.7.1.3.1", 7))
  expect letters_of(reshaped(piece, shorter)) == "PS"
}

test "calls stay with their steps when one edit removes a point and splits another" {
  piece = made_up(6, "x.x.x.x.x.x", bob: "16.x.16.16.16.x", leads: 2, calls: "BPPB")
  edited = with_plain_lead(piece.method, read_places("16.x.x.16.x.x", 6))
  expect edited?.method.points.map(point => point.first) == [2, 4]
  expect letters_of(reshaped(piece, edited)) == "PPBP"
}

test "when two points run together the later call stays, whichever was made first" {
  for order in [[0, 1], [1, 0]] {
    var piece = called("Stedman Triples", "PP")
    for _ in 0..4 { piece = reshaped(piece, without_step(piece.method, 3)) }
    for point in order { piece.place(Spot { lead: 0, point }, Call.all[point]) }
    expect letters_of(piece) == "BS"
    expect letters_of(reshaped(piece, without_step(piece.method, 3))) == "S"
  }
}

test "the largest piece loses only the calls at a point that's taken out" {
  piece = largest_piece()
  expect reshaped(piece, without_step(piece.method, 63)).calls
    == piece.calls.filter((spot, _) => spot.point < 31)
}
