// How rows are turned into sound: which bells strike, at what pitch, and when.
import ./method { Call }
import ./ringing { Ringing }
import ./row { Row }

const tenor_frequency = 294.0
const major_scale = [0, 2, 4, 5, 7, 9, 11, 12, 14, 16, 17, 19]

// On an odd number of bells, a heavier one strikes last in every row to keep the beat.
pub fn with_cover(bells: Int) -> Int { bells + bells % 2 }

pub fn blows_of(row: Row) -> List<Int> {
  if row.bells.size % 2 == 1 { row.bells + [row.bells.size + 1] } else { row.bells }
}

// The bells run down a major scale, and the heaviest is its keynote.
pub fn frequency_of(bell: Int, bells: Int) -> F64 {
  tenor_frequency * 2.0.pow(F64(major_scale[with_cover(bells) - bell]) / 12.0)
}

// A bell swings one way and then the other. Ringers leave one silent beat after each backstroke,
// which they call the handstroke gap.
pub type Stroke = hand | back

pub fn stroke_of(row: Int) -> Stroke {
  claim (result == :back) == (row % 2 == 0)

  if row % 2 == 0 { :back } else { :hand }
}

// A conductor calls two rows ahead, to give the band time.
pub fn row_to_call_in(first_altered: Int) -> Int { max(0, first_altered - 2) }

// The call that has been made by this row, and hasn't yet taken effect before it. If there are
// several, it's the one that was made last.
pub fn call_in_the_air(ringing: Ringing, row: Int) -> Call? {
  var latest: Call? = none, latest_row = 0
  for spot, call in ringing.piece.calls {
    altered = ringing.piece.takes_effect_at(spot)
    if row_to_call_in(altered) <= row <= altered
        and latest_row < altered
        and not ringing.is_faded(spot) {
      (latest, latest_row) = (call, altered)
    }
  }

  latest
}

test "eight bells span an octave, and five are the top of six" {
  expect frequency_of(8, 8) == 294.0 and frequency_of(1, 8) == 588.0
  expect frequency_of(5, 5) == frequency_of(5, 6) and frequency_of(6, 5) == 294.0
  expect blows_of(Row.rounds(5)) == [1, 2, 3, 4, 5, 6] and blows_of(Row.rounds(4)) == [1, 2, 3, 4]
}
