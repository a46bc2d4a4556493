// Works out every row of a piece, and judges it. All that the page draws, plays or prints comes
// from a Ringing, and only `ring` makes one.
import ./piece { Piece, Spot }
import ./row { Row, is_made_by, is_one_step }
import ./truth { Repeat, find_repeats, is_in_order, is_real, is_repeated }

// The rows from `first` to `last`, including both.
pub data Span { first: Int, last: Int }

pub fn Span.has(self, row: Int) -> Bool { @first <= row <= @last }

pub type Ringing {
  pub readonly piece: Piece,
  pub readonly rows: List<Row>,
  pub readonly repeats: List<Repeat>,
}
  claim @rows.size >= 2 and @rows[0] == Row.rounds(@piece.method.bells)
  claim every row in @rows { row.bells.size == @piece.method.bells }
  // No bell moves more than one place between rows.
  claim every index in 1..@rows.size { is_one_step(@rows[index - 1], @rows[index]) }
  // Each row is made by the change that the method and the calls ask for.
  claim every index in 1..@rows.size {
    is_made_by(@piece.change_at(index - 1), @rows[index - 1], @rows[index])
  }
  // Every lead is rung, and only a homecoming cuts the last one short.
  claim 0 <= @piece.leads * @piece.method.steps.size - (@rows.size - 1) < @piece.method.steps.size
  claim @rows.size - 1 == @piece.leads * @piece.method.steps.size
    or @rows[@rows.size - 1] == @rows[0]
  // The bells never ring on past rounds in the last lead.
  claim every index in 1..@rows.size - 1 {
    if index > (@piece.leads - 1) * @piece.method.steps.size { @rows[index] != @rows[0] }
  }
  // The repeats that are reported are real, and none is missed.
  claim every repeat in @repeats { is_real(@rows, repeat) }
  claim is_in_order(@repeats)
  claim every index in 0..@rows.size {
    if is_repeated(@rows, index) { @repeats.any(repeat => repeat.again == index) }
  }

pub fn ring(piece: Piece) -> Ringing {
  claim result.piece == piece

  rows = rows_of(piece)
  Ringing { piece, repeats: find_repeats(rows), rows }
}

// If the bells come home partway through the last lead, the conductor stops them there.
fn rows_of(piece: Piece) -> List<Row> {
  lead_size = piece.method.steps.size
  total = piece.full_length()
  var rows: List<Row> = [Row.rounds(piece.method.bells)]
  for index in 0..total {
    rows.push(rows[index].after(piece.change_at(index)))
    if index >= total - lead_size and rows[index + 1] == rows[0] { break }
  }

  rows
}

// How many changes are rung, which is also the number of the last row.
pub fn Ringing.changes(self) -> Int { @rows.size - 1 }

// The bells can only come home if they've left, which takes two changes.
pub fn Ringing.comes_home(self) -> Bool {
  spec is_rounds = every place, bell in @rows[@rows.size - 1].bells { bell == place + 1 }
  claim result == (@rows.size > 2 and is_rounds)

  @changes() >= 2 and @rows[@changes()] == @rows[0]
}

pub fn Ringing.is_approved(self) -> Bool {
  spec last = @rows.size - 1
  spec has_no_row_twice = every later in 0..last {
    every earlier in 0..later { @rows[earlier] != @rows[later] }
  }

  claim result == (last >= 2 and @rows[last] == @rows[0] and has_no_row_twice)

  @comes_home() and @repeats.is_empty()
}

// There's a call at the spot, and it alters a row before the bells stop.
pub spec fn is_rung(ringing: Ringing, spot: Spot) -> Bool {
  any row in 0..ringing.rows.size { ringing.piece.alters_row(spot, row) }
}

// Whether the bells stop before the spot's call takes effect, or before its point begins if it has
// no call. They only ever stop early in the last lead.
pub fn Ringing.is_faded(self, spot: Spot) -> Bool {
  require 0 <= spot.point < @piece.method.points.size
  claim if @piece.calls.has(spot) { result == not is_rung(self, spot) }

  spot.lead == @piece.leads - 1 and @piece.takes_effect_at(spot) > @changes()
}

// A lead runs from the row that the one before it left off at.
pub fn Ringing.span_of(self, lead: Int) -> Span {
  size = @piece.method.steps.size
  Span { first: lead * size, last: min((lead + 1) * size, @changes()) }
}

// The lead whose changes make this row. The opening row goes with the first.
pub fn Ringing.lead_of(self, row: Int) -> Int {
  // Every row is in one of the leads that the timeline draws.
  claim if 0 <= row < @rows.size { 0 <= result < @piece.leads and @span_of(result).has(row) }

  max(row - 1, 0) / @piece.method.steps.size
}

// Two pieces in a method have the same rows for as long as they have the same calls.
pub proof fn rows_agree_until(a: Ringing, b: Ringing, last: Size) {
  require a.piece.method == b.piece.method
  require last < a.rows.size and last < b.rows.size
  require every spot: Spot {
    if any index in 0..last { a.piece.covers(spot, index) } {
      a.piece.call_at(spot) == b.piece.call_at(spot)
    }
  }

  claim every row in 0..=last { a.rows[row] == b.rows[row] }

  if last > 0 {
    rows_agree_until(a, b, last - 1)
    prove a.piece.change_at(last - 1) == b.piece.change_at(last - 1)
    prove a.rows[last].bells == b.rows[last].bells
  }
}

fn moved(take piece: Piece, from: Spot, to: Spot) -> Piece {
  piece.move(from, to)
  piece
}

// Moving a call leaves every row before the two spots as it was.
pub proof fn a_move_keeps_earlier_rows(
  before: Ringing,
  after: Ringing,
  from: Spot,
  to: Spot,
  row: Size,
) {
  spec piece = before.piece

  require piece.can_move(from, to) and after.piece == moved(piece, from, to)
  require row < piece.first_row_of(from) and row < piece.first_row_of(to)

  claim after.rows.get(row) == before.rows.get(row)

  rows_agree_until(before, after, min(row, min(before.changes(), after.changes())))
}
