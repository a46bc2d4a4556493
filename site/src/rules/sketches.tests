// Makes pieces out of plain values, so that a test can draw any pattern and any calls.
import random
import ./change { BellCount, Change }
import ./method { Call, Method, Step }
import ./pattern_edit { with_method }
import ./piece { LeadCount, Piece, Spot }
import ./reshaping { Reshaped }
import ./row { Row }
import ./saved_form { SavedForm, saved_form_of }

// A piece from its leads in place notation. A call that's left out rings the plain lead. `calls`
// has B, S or P for each call point in turn.
pub fn made_up(
  bells: Int,
  plain: Str,
  bob: Str? = none,
  single: Str? = none,
  leads: Int = 1,
  calls: Str = "",
) -> Piece {
  SavedForm {
    title: "",
    bells,
    plain,
    bob: bob else plain,
    single: single else plain,
    leads,
    calls,
  }.piece() else panic("the made-up piece is miswritten")
}

// The piece's calls, with B, S or P for each call point in turn.
pub fn letters_of(piece: Piece) -> Text { saved_form_of(piece).calls }

pub fn reshaped(piece: Piece, edited: Reshaped?) -> Piece {
  with_method(piece, edited else panic("the edit was refused"))
}

// Each bit of a number is a pair that swaps. A call that has no number leaves the step alone.
pub data StepSketch { plain: u16, bob: u16?, single: u16? }

pub type StepSketches = List<StepSketch> where 1 <= it.size <= 64

// `calls` is dealt out over and over, until every spot has had a turn.
pub data Sketch {
  title: Text,
  bells: BellCount,
  steps: StepSketches,
  leads: LeadCount,
  calls: List<Call?>,
}

pub fn change_from(bits: u16, bells: BellCount) -> Change {
  Change.picking(bells, pair => (bits >> pair) & 1 == 1)
}

pub fn Sketch.piece(self) -> Piece {
  steps = @steps.map(step => Step {
    plain: change_from(step.plain, @bells),
    bob: change_from(step.bob else step.plain, @bells),
    single: change_from(step.single else step.plain, @bells),
  })

  var piece = Piece.plain(@title, Method.of(@bells, steps) else panic("the swaps fit"), @leads)
  if @calls.is_empty() { return piece }
  for turn, spot in every_spot(piece) {
    if @calls[turn % @calls.size] is some(call) { piece.place(spot, call) }
  }

  piece
}

// A few leads on a few bells, which is quick to ring and often comes home.
pub fn Sketch.small_piece(self) -> Piece {
  Sketch { ..self, bells: 4 + @bells % 3, leads: 1 + (@leads - 1) % 6 }.piece()
}

// For page tests, which are too slow to try thousands.
pub fn scrambled_piece(seed: Int) -> Piece {
  var rng = random.new(seed), steps = List<StepSketch>(), calls = List<Call?>()
  for _ in 0..rng.between(4, 12) {
    (plain, other) = (u16.wrap(rng.next()), u16.wrap(rng.next()))
    steps.push(StepSketch {
      plain,
      bob: if rng.chance(0.3) { other } else { none },
      single: if rng.chance(0.3) { ~other } else { none },
    })
  }

  for _ in 0..7 {
    calls.push(if rng.chance(0.7) { rng.choice(Call.all) } else { none })
  }

  Sketch { title: "\"№{seed}\" ?>~ \\ 🔔", bells: 4 + seed % 9, steps, leads: 4, calls }.piece()
}

// A piece whose calls are picked at random, but which has no row twice and doesn't come home.
// Whenever a row would repeat, it goes back some leads and tries again, so the method needs rows to
// spare.
pub fn unfinished_piece(method: Method, leads: LeadCount, seed: Int) -> Piece {
  var rng = random.new(seed), piece = Piece.plain("", method, leads)
  var rows: List<Row> = [Row.rounds(method.bells)]
  var rung = Set.of(rows)
  while rows.size <= piece.full_length() {
    index = rows.size - 1
    var lead = index / method.steps.size
    if index % method.steps.size == 0 {
      for spot in piece.spots_in(lead) {
        piece.clear(spot)
        if rng.chance(0.5) { piece.place(spot, Call.all[rng.below(2)]) }
      }
    }

    row = rows[index].after(piece.change_at(index))
    if rung.add(row) {
      rows.push(row)
    } else {
      while lead > 0 and rng.chance(0.4) { lead -= 1 }
      for dropped in rows[lead * method.steps.size + 1..] { _ = rung.swap_remove(dropped) }
      rows.truncate(lead * method.steps.size + 1)
    }
  }

  piece
}

pub fn every_spot(piece: Piece) -> List<Spot> {
  List.filled_by(piece.leads, lead => lead).flat_map(lead => piece.spots_in(lead))
}

// It has as many bells, changes, leads and calls as a piece can.
pub fn largest_piece() -> Piece {
  steps = List.filled_by(64, index => {
    if index % 2 == 0 {
      StepSketch { plain: 0x555, bob: none, single: none }
    } else {
      StepSketch { plain: 0x2aa, bob: 0x552, single: 0x2a9 }
    }
  })

  // Regular calls would keep coming home, and so cut the last lead short.
  var rng = random.new(1), calls = List<Call?>()
  for _ in 0..700 * 32 { calls.push(rng.choice(Call.all)) }

  Sketch { title: "Largest", bells: 12, steps, leads: 700, calls }.piece()
}
