// A piece in a few short texts, which is how it's saved, put in a link and listed as an example.
import json { Json }
import ./change { BellCount }
import ./method { Call, Method, Step }
import ./notation { read_places, write_places }
import ./piece { LeadCount, Piece, Spot }

// `plain`, `bob` and `single` are each the whole lead, in place notation. `calls` has a letter for
// each call point in turn, which is B, S, or P for plain.
pub data Written is Json {
  title: Text,
  bells: Int,
  plain: Text,
  bob: Text,
  single: Text,
  leads: Int,
  calls: Text,
}

pub fn write(piece: Piece) -> Written {
  bells = piece.method.bells
  var calls = ""
  for lead in 0..piece.leads {
    for spot in piece.spots_in(lead) { calls.add(piece.call_at(spot)?.letter else "P") }
  }

  Written {
    title: piece.title,
    bells,
    plain: write_places(piece.method.changes(none), bells),
    bob: write_places(piece.method.changes(:bob), bells),
    single: write_places(piece.method.changes(:single), bells),
    leads: piece.leads,
    calls,
  }
}

// Returns none if any part of it is damaged.
pub fn Written.piece(self) -> Piece? {
  method = try @method()
  var piece = Piece.plain(@title, method, try LeadCount.of(@leads))
  points = method.points.size
  if @calls.size != piece.leads * points { return none }
  for index, letter in @calls.bytes {
    if letter == 'P' { continue }
    call = try Call.all.first_where(call => call.letter[0] == letter)
    spot = Spot { lead: index / points, point: index % points }
    if not piece.allows(spot, call) { return none }
    piece.place(spot, call)
  }

  piece
}

fn Written.method(self) -> Method? {
  bells = try BellCount.of(@bells)
  plain = read_places(@plain, bells) catch _ { return none }
  bob = read_places(@bob, bells) catch _ { return none }
  single = read_places(@single, bells) catch _ { return none }
  if bob.size != plain.size or single.size != plain.size { return none }
  steps = List.filled_by(plain.size, i => Step { plain: plain[i], bob: bob[i], single: single[i] })
  Method.of(bells, steps)
}
