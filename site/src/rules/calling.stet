// A calling is a piece as a conductor would publish it: its calls by position, and its length.
// shorthand.stet has its text, such as "3(W 3H)".
import ./method { Method }
import ./notation { Mistake }
import ./piece { LeadCount, Piece, Spot, most_leads }
import ./ringing { Ringing, is_rung, ring }
import ./row { Row }
import ./word_proofs {
  are_words_of, most_turns, same_words_same_calls, typing_finds_the_calls, typing_keeps_the_words,
}
import ./words { Word, piece_called, words_of }

// Without `leads`, the piece has its natural length.
pub data Calling { words: List<Word>, leads: LeadCount? = none }

// It has the words of the calls that are rung, and the length just if they'd give another.
spec fn Calling.is_calling_of(self, ringing: Ringing, bell: Int) -> Bool {
  piece = ringing.piece
  are_words_of(@words, as_rung(ringing), bell)
    and if piece_called(piece.title, piece.method, @words, bell) returns shortest {
      if natural_length(shortest) == piece.leads { @leads is none } else { @leads == piece.leads }
    }
}

pub fn calling_of(ringing: Ringing, bell: Int) -> Calling {
  claim result.is_calling_of(ringing, bell)

  piece = ringing.piece
  words = words_of(as_rung(ringing), bell).values()
  shortest = piece_called(piece.title, piece.method, words, bell) catch _ {
    panic("a piece's own words come up")
  }

  Calling { words, leads: if natural_length(shortest) == piece.leads { none } else { piece.leads } }
}

// The piece without its faded calls.
fn as_rung(ringing: Ringing) -> Piece {
  spec whole = ringing.piece
  claim result.title == whole.title
    and result.method == whole.method
    and result.leads == whole.leads
  claim every spot: Spot {
    result.call_at(spot) == if is_rung(ringing, spot) { whole.call_at(spot) } else { none }
  }

  var piece = copy ringing.piece
  for point, spot in piece.spots_in(piece.leads - 1) {
    invariant every other: Spot {
      is_faded =
        other.lead == whole.leads - 1 and other.point < point and not is_rung(ringing, other)
      piece.call_at(other) == if is_faded { none } else { whole.call_at(other) }
    }

    if ringing.is_faded(spot) { piece.clear(spot) }
  }

  // Only the last lead can have a faded call.
  prove every spot, _ in whole.calls {
    spot.lead == whole.leads - 1
      or (whole.takes_effect_at(spot) < ringing.rows.size and is_rung(ringing, spot))
  }

  piece
}

// Fails unless every call comes up and is rung.
pub fn Calling.piece(self, title: Str, method: Method, bell: Int) -> Piece {
  claim if succeeds { result.title == title and result.method == method }
  claim if succeeds and @leads is some(wanted) { result.leads == wanted }

  // A calling is taken whole: each word has its call, there's no other, and none is faded.
  claim if succeeds { are_words_of(@words, result, bell) }
  claim if succeeds {
    every spot, _ in result.calls { is_rung(ring(result), spot) }
  }

  var piece = piece_called(title, method, @words, bell)
  leads = @leads else natural_length(piece)
  if leads < piece.leads {
    fail Mistake {
      message: "A length of {leads} leaves out call {@words.size}, which is in lead {piece.leads}.",
    }
  }

  piece.set_leads(leads)
  proof typing_keeps_the_words(most_turns(method), @words, piece, bell)
  ringing = ring(piece)
  rung = as_rung(ringing)
  if rung != piece {
    problem = "The bells come home at row {ringing.changes()}, before call {rung.calls.size + 1}."
    advice = if leads < most_leads { " End with /{leads + 1} to ring on." } else { "" }
    fail Mistake { message: problem + advice }
  }

  piece
}

// The first length, from the piece's own on, at which rounds comes up in the last lead. If there's
// none, it's the piece's own.
fn natural_length(piece: Piece) -> LeadCount {
  rounds = Row.rounds(piece.method.bells)
  var row = copy rounds
  for index in 0..most_leads * piece.method.steps.size {
    row = row.after(piece.change_at(index))
    leads = index / piece.method.steps.size + 1
    if leads >= piece.leads and row == rounds { return leads }
  }

  piece.leads
}

// How many times the shortest part is rung, which is once if the words aren't one part repeated.
pub fn Calling.parts(self) -> Int {
  count = @words.size
  for size in 1..=count / 2 {
    if count % size == 0 and @words[size..] == @words[..count - size] { return count / size }
  }

  1
}

// Typing the calling that the page wrote is never refused, and gives the same leads, rows and rung
// calls.
pub proof fn a_calling_types_back(calling: Calling, ringing: Ringing, bell: Int) {
  spec rung = as_rung(ringing)
  spec title = ringing.piece.title
  spec method = ringing.piece.method

  require 1 <= bell <= method.bells and calling.is_calling_of(ringing, bell)

  claim not (calling.piece(title, method, bell) fails)
  claim if calling.piece(title, method, bell) returns piece {
    piece == rung and ring(piece).rows == ringing.rows
  }

  typing_finds_the_calls(most_turns(method), calling.words, rung, bell)
  typing_keeps_the_words(most_turns(method), calling.words, rung, bell)
  if piece_called(title, method, calling.words, bell) returns shortest {
    same_words_same_calls(calling.words, shortest, rung, bell)
    prove shortest.leads <= rung.leads
    spec typed = lengthened(shortest, rung.leads)
    prove every spot: Spot { typed.call_at(spot) == shortest.call_at(spot) }
    prove every spot: Spot { typed.call_at(spot) == rung.call_at(spot) }
    prove typed == rung
    faded_calls_change_nothing(ringing, ring(typed))
    prove as_rung(ring(typed)) == typed
  }
}

fn lengthened(take piece: Piece, leads: LeadCount) -> Piece {
  piece.set_leads(leads)
  piece
}

proof fn faded_calls_change_nothing(ringing: Ringing, again: Ringing) {
  require again.piece == as_rung(ringing)
  claim again.rows == ringing.rows
  claim as_rung(again) == again.piece

  faded_calls_change_no_row(ringing, again, min(ringing.changes(), again.changes()))
}

proof fn faded_calls_change_no_row(ringing: Ringing, again: Ringing, last: Size) {
  require again.piece == as_rung(ringing) and last < ringing.rows.size and last < again.rows.size
  claim every row in 0..=last { again.rows[row] == ringing.rows[row] }

  if last > 0 {
    faded_calls_change_no_row(ringing, again, last - 1)
    prove again.piece.change_at(last - 1) == ringing.piece.change_at(last - 1)
  }
}
