import ./library { called }
import ./notation { write_pairs }
import ./sketches { Sketch, every_spot, letters_of }

fn at(lead: Int, point: Int = 0) -> Spot { Spot { lead, point } }

test "a call alters its own changes and no others" {
  piece = called("Grandsire Doubles", "PBS")
  expect piece.method.points.map(point => (point.first, point.last)) == [(8, 9)]
  altered = [7, 8, 9, 18, 19, 28, 29].map(index => write_pairs(piece.change_at(index)))
  expect altered == ["2-3 4-5", "1-2 3-4", "2-3 4-5", "1-2 4-5", "2-3 4-5", "1-2 4-5", "4-5"]
}

test "a call can't go where the method has none" {
  var piece = called("Stedman Doubles", "PPPP")
  piece.place(at(0), :bob)
  piece.place(at(2), :single)
  piece.place(at(0, point: 2), :single)
  piece.place(at(1, point: 1), :single)
  expect letters_of(piece) == "PPPS"
}

test "a moved call trades places with the one that it lands on" {
  var piece = called("Plain Bob Minor", "BPS")
  piece.move(at(0), at(1))
  expect letters_of(piece) == "PBS"
  piece.move(at(1), at(2))
  expect letters_of(piece) == "PSB"
  piece.move(at(0), at(1))
  piece.move(at(1), at(1))
  piece.move(at(2), at(3))
  expect letters_of(piece) == "PSB"
}

test "an arrow key finds the nearest spot that the call can move to" (sketch: Sketch) {
  piece = sketch.small_piece()
  spots = every_spot(piece)
  for index, from in spots {
    expect piece.next_move(from, 1)
      == spots[index + 1..].first_where(to => piece.can_move(from, to))
    expect piece.next_move(from, -1) == spots[..index].last_where(to => piece.can_move(from, to))
  }
}

test "cycling goes through the calls that are allowed" {
  for (method, calls, expected) in [
    ("Plain Bob Minor", "P", ["B", "S", "P"]),
    ("Stedman Doubles", "PP", ["SP", "PP", "SP"]),
  ] {
    var piece = called(method, calls)
    for next in expected {
      piece.cycle(at(0))
      expect letters_of(piece) == next
    }
  }
}

test "leads that are taken off lose their calls for good" {
  var piece = called("Plain Bob Minor", "BSB")
  piece.set_leads(2)
  piece.set_leads(4)
  expect letters_of(piece) == "BSPP"
}
