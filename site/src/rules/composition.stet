// A composition is a piece as a conductor would publish it: its calls by position, and its length.
import ./method { Method }
import ./notation { Mistake }
import ./piece { LeadCount, Piece, most_leads }
import ./ringing { Ringing, ring }
import ./row { Row }
import ./words { Word, piece_called, words_of }

// Without `leads`, the piece has its natural length.
pub data Composition { words: List<Word>, leads: LeadCount? = none }

pub fn composition_of(ringing: Ringing, bell: Int) -> Composition {
  piece = ringing.piece
  words = words_of(as_rung(ringing), bell).values()
  shortest = piece_called(piece.title, piece.method, words, bell) catch _ {
    panic("a piece's own words come up")
  }

  Composition {
    words,
    leads: if natural_length(shortest) == piece.leads { none } else { piece.leads },
  }
}

// The piece without its faded calls.
fn as_rung(ringing: Ringing) -> Piece {
  var piece = copy ringing.piece
  for spot in piece.spots_in(piece.leads - 1) {
    if ringing.piece.takes_effect_at(spot) > ringing.changes() { piece.clear(spot) }
  }

  piece
}

// Fails unless every call comes up and is rung.
pub fn Composition.piece(self, title: Str, method: Method, bell: Int) -> Piece {
  var piece = piece_called(title, method, @words, bell)
  leads = @leads else natural_length(piece)
  if leads < piece.leads {
    fail Mistake {
      message: "A length of {leads} leaves out call {@words.size}, which is in lead {piece.leads}.",
    }
  }

  piece.set_leads(leads)
  ringing = ring(piece)
  rung = as_rung(ringing)
  if rung != piece {
    problem = "The bells come home at row {ringing.changes()}, before call {rung.calls.size + 1}."
    advice = if leads < most_leads { " End with /{leads + 1} to ring on." } else { "" }
    fail Mistake { message: problem + advice }
  }

  piece
}

// The first length, from the piece's own on, at which rounds comes up in the last lead. If there's
// none, it's the piece's own.
fn natural_length(piece: Piece) -> LeadCount {
  rounds = Row.rounds(piece.method.bells)
  var row = copy rounds
  for index in 0..most_leads * piece.method.steps.size {
    row = row.after(piece.change_at(index))
    leads = index / piece.method.steps.size + 1
    if leads >= piece.leads and row == rounds { return leads }
  }

  piece.leads
}

// How many times the shortest part is rung, which is once if the words aren't one part repeated.
pub fn Composition.parts(self) -> Int {
  count = @words.size
  for size in 1..=count / 2 {
    if count % size == 0 and @words[size..] == @words[..count - size] { return count / size }
  }

  1
}
