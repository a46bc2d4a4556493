// The specs and proofs for words.stet. They say what it is for some words to be a piece's, and what
// typing them picks, and prove that those two agree. None of this runs.
import ./method { Call, Method }
import ./piece { Piece, Spot, most_leads }
import ./position { Position }
import ./ringing { Ringing }
import ./row { a_bell_goes_to_its_partner }
import ./words { Word }

pub spec fn most_turns(method: Method) -> Int { most_leads * method.points.size }

pub spec fn turn_of(method: Method, spot: Spot) -> Int {
  spot.lead * method.points.size + spot.point
}

pub spec fn call_in(piece: Piece, turn: Int) -> Call? {
  if not 0 <= turn < most_turns(piece.method) { return none }
  points = piece.method.points.size
  piece.call_at(Spot { lead: turn / points, point: turn % points })
}

// The row that ends this turn's point. Before the first, that's the opening row.
pub spec fn end_of(method: Method, turn: Int) -> Int {
  claim result >= 0

  points = method.points.size
  if turn < 0 or points == 0 { return 0 }
  turn / points * method.steps.size + method.points[turn % points].last + 1
}

// Follows a bell from row `start` to row `end`, with this call at any point on the way.
pub spec fn followed(method: Method, call: Call?, from: Int, start: Int, end: Int) -> Int {
  decreases end

  if end <= max(start, 0) { return from }
  place = followed(method, call, from, start, end - 1)
  pairs = method.steps[(end - 1) % method.steps.size].rung_with(call).pairs
  if pairs.has(place) { place + 1 } else if pairs.has(place - 1) { place - 1 } else { place }
}

pub spec fn place_reached(method: Method, turn: Int, call: Call?, from: Int) -> Int {
  followed(method, call, from, end_of(method, turn - 1), end_of(method, turn))
}

pub spec fn calls_before(piece: Piece, turn: Int) -> Int {
  claim result >= 0

  if turn <= 0 { return 0 }
  calls_before(piece, turn - 1) + if call_in(piece, turn - 1) is none { 0 } else { 1 }
}

// Where the bell is when the point before this turn's ends.
pub spec fn place_before(piece: Piece, bell: Int, turn: Int) -> Int {
  if turn <= 0 { return bell - 1 }
  place_reached(
    piece.method,
    turn - 1,
    call_in(piece, turn - 1),
    place_before(piece, bell, turn - 1),
  )
}

// The call is allowed at this turn, and would have this position if the bell came from that place.
pub spec fn is_chance(method: Method, turn: Int, from: Int, position: Position) -> Bool {
  method.points.size > 0
    and method.allows(turn % method.points.size, position.call)
    and place_reached(method, turn, position.call, from) == position.place
}

// How many chances of this position have gone by since the last call.
pub spec fn chances_passed(piece: Piece, bell: Int, turn: Int, position: Position) -> Int {
  claim result >= 0

  if turn <= 0 or call_in(piece, turn - 1) is not none { return 0 }
  was_chance = is_chance(piece.method, turn - 1, place_before(piece, bell, turn - 1), position)
  chances_passed(piece, bell, turn - 1, position) + if was_chance { 1 } else { 0 }
}

pub spec fn is_word_for(word: Word, piece: Piece, bell: Int, turn: Int) -> Bool {
  call_in(piece, turn) == some(word.position.call)
    and word.position.place == place_before(piece, bell, turn + 1)
    and word.nth == chances_passed(piece, bell, turn, word.position) + 1
}

// There's a word for each call before turn `end`, in order.
pub spec fn has_words_until(end: Int, words: [Word], piece: Piece, bell: Int) -> Bool {
  every turn in 0..end {
    call_in(piece, turn) is none
      or (words.get(calls_before(piece, turn)) is some(word)
        and is_word_for(word, piece, bell, turn))
  }
}

pub spec fn are_words_of(words: [Word], piece: Piece, bell: Int) -> Bool {
  end = most_turns(piece.method)
  words.size == calls_before(piece, end) and has_words_until(end, words, piece, bell)
}

// How far typing has got: the calls made, the chances passed for the next, and the bell's place.
pub spec data Progress { made: Int, passed: Int, place: Int }

pub spec fn progress(method: Method, words: [Word], bell: Int, turn: Int) -> Progress {
  claim 0 <= result.made <= words.size

  if turn <= 0 { return Progress { made: 0, passed: 0, place: bell - 1 } }
  before = progress(method, words, bell, turn - 1)
  call = call_due(method, words, turn - 1, before)
  place = place_reached(method, turn - 1, call, before.place)
  if call is not none { return Progress { made: before.made + 1, passed: 0, place } }
  was_chance = words.get(before.made) is some(word)
    and is_chance(method, turn - 1, before.place, word.position)
  Progress { made: before.made, passed: before.passed + if was_chance { 1 } else { 0 }, place }
}

pub spec fn call_due(method: Method, words: [Word], turn: Int, so_far: Progress) -> Call? {
  word = words.get(so_far.made) else return none
  is_due = is_chance(method, turn, so_far.place, word.position) and so_far.passed + 1 == word.nth
  if is_due { word.position.call } else { none }
}

// Before turn `end`, the piece has just the calls that typing the words picks.
pub spec fn is_typed_until(end: Int, words: [Word], piece: Piece, bell: Int) -> Bool {
  every turn in 0..end {
    call_in(piece, turn)
      == call_due(piece.method, words, turn, progress(piece.method, words, bell, turn))
  }
}

// A piece that's typed has the words that it was typed from.
pub proof fn typing_keeps_the_words(end: Int, words: [Word], piece: Piece, bell: Int) {
  spec so_far = progress(piece.method, words, bell, end)

  require 0 <= end <= most_turns(piece.method) and is_typed_until(end, words, piece, bell)

  claim has_words_until(end, words, piece, bell)
  claim so_far.made == calls_before(piece, end) and so_far.place == place_before(piece, bell, end)
  claim if words.get(so_far.made) is some(next) {
    so_far.passed == chances_passed(piece, bell, end, next.position)
  }

  if end > 0 { typing_keeps_the_words(end - 1, words, piece, bell) }
}

// Typing a piece's words picks the piece's own calls.
pub proof fn typing_finds_the_calls(end: Int, words: [Word], piece: Piece, bell: Int) {
  require 0 <= end <= most_turns(piece.method) and are_words_of(words, piece, bell)
  claim is_typed_until(end, words, piece, bell)

  if end > 0 {
    typing_finds_the_calls(end - 1, words, piece, bell)
    typing_keeps_the_words(end - 1, words, piece, bell)
    next_word_is_never_overdue(end, words, piece, bell)
  }
}

// So two pieces of a method that have the same words have the same calls.
pub proof fn same_words_same_calls(words: [Word], a: Piece, b: Piece, bell: Int) {
  require a.method == b.method and are_words_of(words, a, bell) and are_words_of(words, b, bell)
  claim a.calls == b.calls

  typing_finds_the_calls(most_turns(a.method), words, a, bell)
  typing_finds_the_calls(most_turns(a.method), words, b, bell)
  prove every spot: Spot { a.call_at(spot) == b.call_at(spot) } by {
    prove call_in(a, turn_of(a.method, spot)) == call_in(b, turn_of(a.method, spot))
  }
}

proof fn next_word_is_never_overdue(turn: Int, words: [Word], piece: Piece, bell: Int) {
  require 0 <= turn <= most_turns(piece.method) and are_words_of(words, piece, bell)
  claim if words.get(calls_before(piece, turn)) is some(next) {
    chances_passed(piece, bell, turn, next.position) < next.nth
  }

  decreases most_turns(piece.method) - turn

  if turn < most_turns(piece.method) { next_word_is_never_overdue(turn + 1, words, piece, bell) }
}

pub proof fn typing_stays_finished(method: Method, words: [Word], bell: Int, from: Int, end: Int) {
  require from >= 0 and progress(method, words, bell, from).made == words.size
  claim every turn in from..=end { progress(method, words, bell, turn).made == words.size }

  if end > from { typing_stays_finished(method, words, bell, from, end - 1) }
}

pub proof fn no_calls_after_the_last_lead(piece: Piece, turn: Int) {
  spec end = piece.leads * piece.method.points.size

  require turn >= end

  claim calls_before(piece, turn) == calls_before(piece, end)

  if turn > end { no_calls_after_the_last_lead(piece, turn - 1) }
}

// A position is where the bell really is, in the row that ends the call's point.
pub proof fn positions_match_the_rows(ringing: Ringing, bell: Int, spot: Spot, word: Word) {
  spec piece = ringing.piece

  require 1 <= bell <= piece.method.bells and piece.calls.has(spot)
  require is_word_for(word, piece, bell, turn_of(piece.method, spot))

  claim piece.calls.get(spot) == word.position.call
  claim if ringing.rows.get(piece.last_row_of(spot)) is some(row) {
    row.bells.get(word.position.place) == bell
  }

  places_match_the_rows(ringing, bell, turn_of(piece.method, spot) + 1)
}

proof fn places_match_the_rows(ringing: Ringing, bell: Int, turn: Int) {
  spec method = ringing.piece.method

  require 1 <= bell <= method.bells and 0 <= turn <= most_turns(method)

  claim if ringing.rows.get(end_of(method, turn - 1)) is some(row) {
    row.bells.get(place_before(ringing.piece, bell, turn)) == bell
  }

  if turn > 0 and end_of(method, turn - 1) < ringing.rows.size {
    places_match_the_rows(ringing, bell, turn - 1)
    following_matches_the_rows(ringing, bell, turn - 1, end_of(method, turn - 1))
  }
}

proof fn following_matches_the_rows(ringing: Ringing, bell: Int, turn: Int, end: Int) {
  spec piece = ringing.piece
  spec start = end_of(piece.method, turn - 1)
  spec from = place_before(piece, bell, turn)

  require 0 <= turn < most_turns(piece.method)
  require start <= end <= end_of(piece.method, turn) and end < ringing.rows.size
  require ringing.rows[start].bells.get(from) == bell

  claim ringing.rows[end].bells.get(followed(piece.method, call_in(piece, turn), from, start, end))
    == bell

  if end > start {
    following_matches_the_rows(ringing, bell, turn, end - 1)
    a_turn_has_one_call(piece, turn, end - 1)
    spec place = followed(piece.method, call_in(piece, turn), from, start, end - 1)
    a_bell_goes_to_its_partner(
      piece.change_at(end - 1),
      ringing.rows[end - 1],
      ringing.rows[end],
      place,
    )
  }
}

proof fn a_turn_has_one_call(piece: Piece, turn: Int, index: Size) {
  spec method = piece.method

  require 0 <= turn < most_turns(method)
    and end_of(method, turn - 1) <= index < end_of(method, turn)

  claim piece.change_at(index)
    == method.steps[index % method.steps.size].rung_with(call_in(piece, turn))
}
