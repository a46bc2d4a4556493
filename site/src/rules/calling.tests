import ./library { called, first_piece }
import ./method { Call }
import ./position { Position }
import ./sketches { Sketch, letters_of }

// A call that leaves the bell in this place, counted from 1.
fn at(number: Int, call: Call = :bob, nth: Int = 1) -> Word {
  Word { position: Position { call, place: number - 1 }, nth }
}

fn calls_in(piece: Piece, words: List<Word>, leads: LeadCount? = none) -> Text {
  letters_of(Calling { words, leads }.piece("", piece.method, piece.method.bells))
}

test "a piece ends when rounds next comes up, or else with its last call" {
  expect calls_in(first_piece(), []) == "PPPPP"
  expect calls_in(first_piece(), [at(5), at(5), at(5)]) == "BPPPP".repeat(3)
  expect calls_in(first_piece(), [at(6, nth: 2)]) == "PPPPPPPPPB"
  expect calls_in(first_piece(), [at(5)]) == "B"
}

test "rounds counts if it comes up in lead 700, and not if it's later" {
  // Three Wrongs come home four leads after the last.
  words = [at(5, nth: 138), at(5), at(5)]
  expect calls_in(first_piece(), words).size == 700

  // These three come home in three leads, which puts the rest back by as many.
  expect calls_in(first_piece(), [at(5), at(4), at(6)] + words).size == 699
}

test "a length has to reach the last call" {
  expect calls_in(first_piece(), [at(5), at(6)], leads: 5) == "BPPPB"
  expect calls_in(first_piece(), [at(5), at(6)], leads: 4) fails Mistake {
    message: "A length of 4 leaves out call 2, which is in lead 5.",
  }
}

test "a faded call has no word, and one that would be faded is refused" {
  piece = called("Stedman Doubles", "PPSPPSSP")
  words = words_of(piece, 5).values()
  expect calling_of(ring(piece), 5) == Calling { words: words[..2].list() }
  expect calls_in(piece, words, leads: each(none, 4)) fails Mistake {
    message: "The bells come home at row 38, before call 3. End with /5 to ring on.",
  }

  expect calls_in(piece, words, leads: 5) == "PPSPPSSPPP"
}

test "a length is given only where it's needed" {
  expect calling_of(ring(first_piece()), 6).leads == 6
  expect calling_of(ring(called("Plain Bob Minor", each("BPBSPS", "B", "PPPPP"))), 6).leads is none
}

test "a length is left out just if ringing on from the last call gives the same" (sketch: Sketch) {
  ringing = ring(sketch.small_piece())
  var longest = as_rung(ringing)
  longest.set_leads(700)
  on_and_on = ring(longest)
  last_call = longest.calls.keys().map(spot => spot.lead).max() else 0
  home = List.filled_by(700, lead => lead)[last_call..].first_where(lead => {
    span = on_and_on.span_of(lead)
    on_and_on.rows[span.first + 1..span.last + 1].has(ringing.rows[0])
  })

  natural = (home else last_call) + 1
  calling = calling_of(ringing, 4)
  expect (calling.leads is none) == (ringing.piece.leads == natural)
  typed = Calling { ..calling, leads: none }.piece("", longest.method, 4) catch mistake {
    expect home == last_call and mistake.message.starts_with("The bells come home")
    return
  }

  expect typed.leads == natural
}

test "the parts are as many as can be, and whole" (part: List<Bool>, times: u8, extra: Bool?) {
  var words =
    List.filled(times % 7, part).flat_map(it => it).map(it => at(6, nth: if it { 2 } else { 1 }))
  if extra is some(is_single) {
    words.push(at(6, call: if is_single { :single } else { :bob }))
  }

  var most = 1
  for parts in 1..=words.size {
    if List.filled(parts, words[..words.size / parts].list()).flat_map(it => it) == words {
      most = parts
    }
  }

  expect Calling { words }.parts() == most
}
