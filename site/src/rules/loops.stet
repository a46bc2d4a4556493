// A practice loop is a range of rows that's rung over and over.
import ./ringing { Span }

// The loop between two rows, given in either order, as far as the piece has them.
pub fn loop_between(a: Int, b: Int, last_row: Size) -> Span {
  claim 0 <= result.first <= result.last <= last_row
  claim if 0 <= a <= last_row and 0 <= b <= last_row {
    result == Span { first: min(a, b), last: max(a, b) }
  }

  Span { first: min(a, b).clamp(0, last_row), last: max(a, b).clamp(0, last_row) }
}

// The row to ring after this one, or none if the piece is over.
pub fn next_row(row: Size, last_row: Size, practice: Span?) -> Int? {
  // A loop never stops, never strays and never skips a row.
  claim if practice is some(span) and span.first <= span.last {
    result is some(next)
      and span.first <= next <= span.last
      and (next == row + 1 or (next == span.first and not span.first <= row < span.last))
  }

  // Odd rows are handstrokes and even ones are backstrokes, and in a loop they alternate.
  claim if practice is some(span) and span.has(row) and span.first < span.last {
    result is some(next) and next % 2 != row % 2
  }

  claim if practice is none {
    result == if row < last_row { some(row + 1) } else { none }
  }

  match practice {
    some(span) => if span.first <= row < span.last { row + 1 } else { span.first }
    none => if row < last_row { row + 1 } else { none }
  }
}

expect loop_between(90, 40, 72) == Span { first: 40, last: 72 }
expect next_row(5, 72, Span { first: 5, last: 5 }) == 5
