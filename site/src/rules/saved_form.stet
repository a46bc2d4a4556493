// A piece in a few short texts, which is how it's saved, put in a link and listed as an example.
import json { Json }
import ./change { BellCount }
import ./method { Call, Method, Step }
import ./notation { read_places, write_places }
import ./piece { LeadCount, Piece, Spot }

// `plain`, `bob` and `single` are each the whole lead, in place notation. `calls` has a letter for
// each call point in turn, which is B, S, or P for plain.
pub data SavedForm is Json {
  title: Text,
  bells: Int,
  plain: Text,
  bob: Text,
  single: Text,
  leads: Int,
  calls: Text,
}

spec fn letter_for(call: Call?) -> u8 {
  match call {
    some(:bob) => 'B'
    some(:single) => 'S'
    none => 'P'
  }
}

// The letters are those of the piece's spots, in order from the first.
spec fn spells(letters: [u8], piece: Piece) -> Bool {
  points = piece.method.points.size
  every index, letter in letters {
    points > 0
      and letter == letter_for(piece.call_at(Spot { lead: index / points, point: index % points }))
  }
}

// It has the piece's title and length, and a letter for each of its spots.
spec fn SavedForm.has_letters_for(self, piece: Piece) -> Bool {
  @title == piece.title
    and @leads == piece.leads
    and @calls.size == piece.leads * piece.method.points.size
    and spells(@calls, piece)
}

pub fn saved_form_of(piece: Piece) -> SavedForm {
  claim result.has_letters_for(piece)

  bells = piece.method.bells
  var calls = ""
  for lead in 0..piece.leads {
    invariant calls.size == lead * piece.method.points.size and spells(calls, piece)

    for point, spot in piece.spots_in(lead) {
      invariant calls.size == lead * piece.method.points.size + point and spells(calls, piece)

      prove calls.size / piece.method.points.size == lead
        and calls.size % piece.method.points.size == point

      calls.add(piece.call_at(spot)?.letter else "P")
    }
  }

  SavedForm {
    title: piece.title,
    bells,
    plain: write_places(piece.method.changes(none), bells),
    bob: write_places(piece.method.changes(:bob), bells),
    single: write_places(piece.method.changes(:single), bells),
    leads: piece.leads,
    calls,
  }
}

// Returns none if any part of it is damaged.
pub fn SavedForm.piece(self) -> Piece? {
  claim if result is some(piece) { @has_letters_for(piece) }

  method = try @method()
  var piece = Piece.plain(@title, method, try LeadCount.of(@leads))
  points = method.points.size
  if @calls.size != piece.leads * points { return none }
  for index, letter in @calls.bytes {
    invariant piece.title == @title and piece.leads == @leads and piece.method == method
    invariant spells(@calls.bytes[..index], piece)
    invariant every spot, _ in piece.calls { spot.lead * points + spot.point < index }

    if letter == 'P' { continue }
    call = try Call.all.first_where(call => call.letter[0] == letter)
    spot = Spot { lead: index / points, point: index % points }
    if not piece.allows(spot, call) { return none }
    piece.place(spot, call)
  }

  piece
}

fn SavedForm.method(self) -> Method? {
  bells = try BellCount.of(@bells)
  plain = read_places(@plain, bells) catch _ { return none }
  bob = read_places(@bob, bells) catch _ { return none }
  single = read_places(@single, bells) catch _ { return none }
  if bob.size != plain.size or single.size != plain.size { return none }
  steps = List.filled_by(plain.size, i => Step { plain: plain[i], bob: bob[i], single: single[i] })
  Method.of(bells, steps)
}

// If a piece is read back with the same method, then it's the same piece.
pub proof fn calls_read_back(form: SavedForm, saved: Piece, opened: Piece) {
  require form.has_letters_for(saved) and form.has_letters_for(opened)
  require saved.method == opened.method
  claim opened == saved

  spec points = saved.method.points.size
  prove every spot: Spot {
    if 0 <= spot.lead < saved.leads and 0 <= spot.point < points {
      opened.call_at(spot) == saved.call_at(spot)
    }
  } by {
    spec index = spot.lead * points + spot.point

    // The spot has a letter of its own, which says what both pieces call there.
    prove form.calls[index] == letter_for(saved.call_at(spot))
      and form.calls[index] == letter_for(opened.call_at(spot))
  }
}
