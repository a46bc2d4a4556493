// Ringers call a piece true if it has no row twice, apart from coming home at the very end.
import ./row { Row }

// The row at `again` was first rung at `first`. The opening row is number 0.
pub data Repeat { first: Size, again: Size }

// This row has been rung before, and isn't the homecoming that ends the piece.
pub spec fn is_repeated(rows: [Row], index: Int) -> Bool {
  0 <= index < rows.size
    and not (index == rows.size - 1 and rows[index] == rows[0])
    and any earlier in 0..index { rows[earlier] == rows[index] }
}

pub spec fn is_real(rows: [Row], repeat: Repeat) -> Bool {
  repeat.first < repeat.again
    and is_repeated(rows, repeat.again)
    and rows.find(rows[repeat.again]) == Int(repeat.first)
}

// None is counted twice, and the first in the list is the first that's rung.
pub spec fn is_in_order(repeats: [Repeat]) -> Bool {
  every later in 0..repeats.size {
    every earlier in 0..later { repeats[earlier].again < repeats[later].again }
  }
}

// Lists the repeats in the order that they're rung.
pub fn find_repeats(rows: [Row]) -> List<Repeat> {
  claim every repeat in result { is_real(rows, repeat) }
  claim is_in_order(result)
  claim every index in 0..rows.size {
    if is_repeated(rows, index) { result.any(repeat => repeat.again == index) }
  }

  var first_rung = Map<Row, Size>(), repeats = List<Repeat>()
  for index, row in rows {
    invariant every seen, first in first_rung { first < index and rows.find(seen) == Int(first) }
    invariant every earlier in 0..index { first_rung.has(rows[earlier]) }
    invariant every repeat in repeats { is_real(rows, repeat) and repeat.again < index }
    invariant is_in_order(repeats)
    invariant every earlier in 0..index {
      if is_repeated(rows, earlier) { repeats.any(repeat => repeat.again == earlier) }
    }

    match copy first_rung.get(row) {
      none => first_rung[row] = index
      some(0) if index == rows.size - 1 => {}
      some(first) => repeats.push(Repeat { first, again: index })
    }
  }

  repeats
}

// A stretch of rows that repeats an earlier stretch, forward or backward. `from` is its first
// repeat and `to` its last.
pub data Stretch { from: Repeat, to: Repeat }

pub fn Stretch.is_backward(self) -> Bool { @to.first < @from.first }

fn Stretch.goes_on_with(self, next: Repeat) -> Bool {
  step = Int(next.first) - @to.first
  next.again == @to.again + 1 and step.abs() == 1 and (@from == @to or @is_backward() == (step < 0))
}

pub fn stretches_of(repeats: [Repeat]) -> List<Stretch> {
  var stretches = List<Stretch>()
  for repeat in repeats {
    if edit stretches.last() is some(stretch) and stretch.goes_on_with(repeat) {
      stretch.to = repeat
    } else {
      stretches.push(Stretch { from: repeat, to: repeat })
    }
  }

  stretches
}

test "a stretch ends at a gap, a jump or a turn" {
  pairs = [(1, 20), (2, 21), (1, 22), (9, 23), (8, 24), (7, 25), (6, 27)]
  stretches = stretches_of(pairs.map(((first, again)) => Repeat { first, again }))
  expect stretches.map(it => (it.from.again, it.to.again))
    == [(20, 21), (22, 22), (23, 25), (27, 27)]
  expect stretches.map(it => it.is_backward()) == [false, false, true, false]
}
