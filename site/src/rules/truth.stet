// Ringers call a piece true if it has no row twice, apart from coming home at the very end.
import ./row { Row }

// The row at `again` was first rung at `first`. The opening row is number 0.
pub data Repeat { first: Size, again: Size }

// This row has been rung before, and isn't the homecoming that ends the piece.
pub spec fn is_repeated(rows: [Row], index: Int) -> Bool {
  0 <= index < rows.size
    and not (index == rows.size - 1 and rows[index] == rows[0])
    and any earlier in 0..index { rows[earlier] == rows[index] }
}

pub spec fn is_real(rows: [Row], repeat: Repeat) -> Bool {
  repeat.first < repeat.again
    and is_repeated(rows, repeat.again)
    and rows.find(rows[repeat.again]) == Int(repeat.first)
}

// Lists the repeats in the order that they're rung.
pub fn find_repeats(rows: [Row]) -> List<Repeat> {
  claim every repeat in result { is_real(rows, repeat) }
  claim every index in 0..rows.size {
    if is_repeated(rows, index) { result.any(repeat => repeat.again == index) }
  }

  var first_rung = Map<Row, Size>(), repeats = List<Repeat>()
  for index, row in rows {
    invariant every seen, first in first_rung { first < index and rows.find(seen) == Int(first) }
    invariant every earlier in 0..index { first_rung.has(rows[earlier]) }
    invariant every repeat in repeats { is_real(rows, repeat) }
    invariant every earlier in 0..index {
      if is_repeated(rows, earlier) { repeats.any(repeat => repeat.again == earlier) }
    }

    match copy first_rung.get(row) {
      none => first_rung[row] = index
      some(0) if index == rows.size - 1 => {}
      some(first) => repeats.push(Repeat { first, again: index })
    }
  }

  repeats
}
