// Turns a piece's calls into words, such as "the second Home", and words back into calls. Both
// follow one bell from each call point to the next. A turn is a point's number in the whole piece.
import ./change { BellCount }
import ./method { Call, Method }
import ./notation { Mistake }
import ./piece { Piece, Spot, most_leads }
import ./position { Position }
import ./word_proofs {
  are_words_of, calls_before, chances_passed, end_of, has_words_until, is_typed_until, is_word_for,
  most_turns, no_calls_after_the_last_lead, place_before, place_reached, progress, turn_of,
  typing_keeps_the_words, typing_stays_finished,
}

// Of the points since the previous call that would give this position, the call is at the `nth`.
pub data Word { position: Position, nth: Int = 1 } where nth >= 1

pub fn Word.text(self, bells: BellCount) -> Text {
  if @nth == 1 { @position.text(bells) } else { "{@position.text(bells)}:{@nth}" }
}

fn spot_at(method: Method, turn: Size) -> Spot {
  Spot { lead: turn / method.points.size, point: turn % method.points.size }
}

// The row that ends the point before this turn's, or the opening row if there's none.
fn row_before(method: Method, turn: Size) -> Int {
  claim result == end_of(method, turn - 1)

  if turn == 0 { return 0 }
  spot = spot_at(method, turn - 1)
  spot.lead * method.steps.size + method.points[spot.point].last + 1
}

// Where the bell is when this turn's point ends, if it was in place `from` when the last one did.
// No call alters the steps between two points, so it's as if this one covered them too.
fn place_after(method: Method, turn: Size, call: Call?, from: Size) -> Size {
  claim result == place_reached(method, turn, call, from)

  var place = from
  for index in row_before(method, turn)..row_before(method, turn + 1) {
    place = method.steps[index % method.steps.size].rung_with(call).partner(place)
  }

  place
}

// Has a word for every call, in order, as if the bells never stopped.
pub fn words_of(piece: Piece, bell: Int) -> Map<Spot, Word> {
  claim are_words_of(result.values(), piece, bell)
  claim every spot: Spot { result.has(spot) == piece.calls.has(spot) }
  claim every spot, word in result { is_word_for(word, piece, bell, turn_of(piece.method, spot)) }

  method = piece.method
  var words = Map<Spot, Word>(), passed = List<Position>(), place: Size = bell - 1
  for turn in 0..piece.leads * method.points.size {
    invariant place == place_before(piece, bell, turn)
    invariant every position: Position {
      passed.count(it => it == position) == chances_passed(piece, bell, turn, position)
    }

    invariant every spot: Spot {
      words.has(spot) == (piece.calls.has(spot) and turn_of(method, spot) < turn)
    }

    invariant every spot, word in words { is_word_for(word, piece, bell, turn_of(method, spot)) }
    invariant words.size == calls_before(piece, turn)
    invariant has_words_until(turn, words.values(), piece, bell)

    spot = spot_at(method, turn)
    next = place_after(method, turn, piece.call_at(spot), place)
    if piece.call_at(spot) is some(call) {
      position = Position { call, place: next }
      words[spot] = Word { position, nth: passed.count(it => it == position) + 1 }
      passed.clear()
    } else {
      for call in Call.all {
        if method.allows(spot.point, call) {
          passed.push(Position { call, place: place_after(method, turn, call, place) })
        }
      }
    }

    place = next
  }

  proof no_calls_after_the_last_lead(piece, most_turns(method))
  words
}

// The piece that has just these calls, and as few leads as will hold them.
pub fn piece_called(title: Str, method: Method, words: [Word], bell: Int) -> Piece {
  claim succeeds == (progress(method, words, bell, most_turns(method)).made == words.size)
  claim if succeeds { result.title == title and result.method == method }
  claim if succeeds { is_typed_until(most_turns(method), words, result, bell) }
  claim if succeeds { are_words_of(words, result, bell) }
  claim if succeeds {
    result.leads == 1 or any spot, _ in result.calls { spot.lead + 1 == result.leads }
  }

  var piece = Piece.plain(title, method, most_leads)
  var made = 0, passed = 0, leads = 1, place: Size = bell - 1
  for turn in 0..most_leads * method.points.size {
    spec so_far = progress(method, words, bell, turn)

    invariant made == so_far.made and passed == so_far.passed and place == so_far.place
    invariant if words.get(made) is some(next) { passed < next.nth }
    invariant piece.title == title and piece.method == method and piece.leads == most_leads
    invariant is_typed_until(turn, words, piece, bell)
    invariant every spot, _ in piece.calls { turn_of(method, spot) < turn and spot.lead < leads }

    invariant leads == 1 or any spot, _ in piece.calls { spot.lead + 1 == leads }

    word = words.get(made) else {
      proof typing_stays_finished(method, words, bell, turn, most_turns(method))
      break
    }

    (spot, call) = (spot_at(method, turn), word.position.call)
    if method.allows(spot.point, call)
        and place_after(method, turn, call, place) == word.position.place {
      passed += 1
    }

    if passed == word.nth {
      piece.place(spot, call)
      (made, passed, leads) = (made + 1, 0, spot.lead + 1)
    }

    place = place_after(method, turn, piece.call_at(spot), place)
  }

  if made < words.size {
    fail Mistake { message: "Call {made + 1} doesn't come up within {most_leads} leads." }
  }

  prove is_typed_until(most_turns(method), words, piece, bell)
  piece.set_leads(leads)
  proof typing_keeps_the_words(most_turns(method), words, piece, bell)
  piece
}
