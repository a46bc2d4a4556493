// Turns a piece's calls into words, such as "the second Home", and words back into calls. Both
// follow one bell from each call point to the next. A turn is a point's number in the whole piece.
import ./change { BellCount }
import ./method { Call, Method }
import ./notation { Mistake }
import ./piece { Piece, Spot, most_leads }
import ./position { Position }

// Of the points since the previous call that would give this position, the call is at the `nth`.
pub data Word { position: Position, nth: Int = 1 } where nth >= 1

pub fn Word.text(self, bells: BellCount) -> Text {
  if @nth == 1 { @position.text(bells) } else { "{@position.text(bells)}:{@nth}" }
}

fn spot_at(method: Method, turn: Size) -> Spot {
  Spot { lead: turn / method.points.size, point: turn % method.points.size }
}

// The row that ends the point before this turn's, or the opening row if there's none.
fn row_before(method: Method, turn: Size) -> Int {
  if turn == 0 { return 0 }
  spot = spot_at(method, turn - 1)
  spot.lead * method.steps.size + method.points[spot.point].last + 1
}

// Where the bell is when this turn's point ends, if it was in place `from` when the last one did.
// No call alters the steps between two points, so it's as if this one covered them too.
fn place_after(method: Method, turn: Size, call: Call?, from: Size) -> Size {
  var place = from
  for index in row_before(method, turn)..row_before(method, turn + 1) {
    place = method.steps[index % method.steps.size].rung_with(call).partner(place)
  }

  place
}

// Has a word for every call, in order, as if the bells never stopped.
pub fn words_of(piece: Piece, bell: Int) -> Map<Spot, Word> {
  method = piece.method
  var words = Map<Spot, Word>(), passed = List<Position>(), place: Size = bell - 1
  for turn in 0..piece.leads * method.points.size {
    spot = spot_at(method, turn)
    next = place_after(method, turn, piece.call_at(spot), place)
    if piece.call_at(spot) is some(call) {
      position = Position { call, place: next }
      words[spot] = Word { position, nth: passed.count(it => it == position) + 1 }
      passed.clear()
    } else {
      for call in Call.all {
        if method.allows(spot.point, call) {
          passed.push(Position { call, place: place_after(method, turn, call, place) })
        }
      }
    }

    place = next
  }

  words
}

// The piece that has just these calls, and as few leads as will hold them.
pub fn piece_called(title: Str, method: Method, words: [Word], bell: Int) -> Piece {
  var piece = Piece.plain(title, method, most_leads)
  var made = 0, passed = 0, leads = 1, place: Size = bell - 1
  for turn in 0..most_leads * method.points.size {
    word = words.get(made) else break
    (spot, call) = (spot_at(method, turn), word.position.call)
    if method.allows(spot.point, call)
        and place_after(method, turn, call, place) == word.position.place {
      passed += 1
    }

    if passed == word.nth {
      piece.place(spot, call)
      (made, passed, leads) = (made + 1, 0, spot.lead + 1)
    }

    place = place_after(method, turn, piece.call_at(spot), place)
  }

  if made < words.size {
    fail Mistake { message: "Call {made + 1} doesn't come up within {most_leads} leads." }
  }

  piece.set_leads(leads)
  piece
}
