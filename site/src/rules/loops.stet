// A practice loop is a range of rows that's rung over and over.
import ./ringing { Span }
import ./striking { Stroke, stroke_of }

// The loop between two rows, given in either order, as far as the piece has them.
pub fn loop_between(a: Int, b: Int, last_row: Size) -> Span {
  claim 0 <= result.first <= result.last <= last_row
  claim if 0 <= a <= last_row and 0 <= b <= last_row {
    result == Span { first: min(a, b), last: max(a, b) }
  }

  Span { first: min(a, b).clamp(0, last_row), last: max(a, b).clamp(0, last_row) }
}

// Where playback starts if it's asked for this row, which a loop may not have.
pub fn row_to_start_from(row: Int, practice: Span?) -> Int {
  claim if practice is some(span) and span.first <= span.last { span.has(result) }
  claim result == row or (practice is some(span) and not span.has(row) and result == span.first)

  if practice is some(span) and not span.has(row) { span.first } else { row }
}

// One ringing of a row. It's at the row's own stroke, except every second time in a loop of one.
pub data Pull { row: Size, stroke: Stroke }

pub fn Pull.of(row: Size) -> Pull { Pull { row, stroke: stroke_of(row) } }

// What to ring after this, or none if the piece is over.
pub fn next_pull(pull: Pull, last_row: Size, practice: Span?) -> Pull? {
  // A loop never stops or strays, and its strokes alternate.
  claim if practice is some(span) and 0 <= span.first <= span.last {
    result is some(next)
      and span.has(next.row)
      and if span.has(pull.row) { next.stroke != pull.stroke } else { next == Pull.of(span.first) }
  }

  // A loop of several rows rings them in order, each at its own stroke. It skips only its first, on
  // coming round, and only if there's an odd number of them.
  claim if practice is some(span) and 0 <= span.first < span.last and span.has(pull.row) {
    is_odd = (span.last - span.first + 1) % 2 == 1
    again = if is_odd { span.first + 1 } else { span.first }
    following = if pull.row < span.last { pull.row + 1 } else { again }
    result is some(next)
      and next.stroke == stroke_of(next.row)
      and next.row == if pull.stroke == stroke_of(pull.row) { following } else { pull.row }
  }

  claim if practice is none {
    result == if pull.row < last_row { some(Pull.of(pull.row + 1)) } else { none }
  }

  span = practice else return if pull.row < last_row { Pull.of(pull.row + 1) } else { none }
  if not span.has(pull.row) { return Pull.of(span.first) }
  stroke: Stroke = if pull.stroke == :hand { :back } else { :hand }

  // A loop of one row may have been widened while that was at its other stroke.
  if span.first == span.last or stroke == stroke_of(pull.row) { return Pull { ..pull, stroke } }
  if pull.row < span.last { return Pull.of(pull.row + 1) }
  Pull.of(if stroke == stroke_of(span.first) { span.first } else { span.first + 1 })
}

expect loop_between(90, 40, 72) == Span { first: 40, last: 72 }
expect next_pull(Pull.of(5), 72, Span { first: 5, last: 5 }) == Pull { row: 5, stroke: :back }
