// The call sheet's cues, which tell the conductor when to say each call and what it brings up.
import fields
import ./piece { Spot, is_before }
import ./ringing { Ringing, is_rung }
import ./striking { row_to_call_in }

// The conductor calls during `cue_row`, and `new_row` is the row that the call has brought up once
// it's over. `place` is where the conductor's own bell is in that one.
pub data Cue { lead: Int, call: Text, cue_number: Int, cue_row: Text, new_row: Text, place: Int }

pub Cue is fields.Fields

// The cue has the spot's lead and call, and is two rows before the first row that the call alters.
// It brings up the row that ends the spot's point, or the last row if that comes sooner.
spec fn is_cue_for(cue: Cue, ringing: Ringing, spot: Spot, bell: Int) -> Bool {
  (piece, rows) = (ringing.piece, ringing.rows)
  call = piece.calls.get(spot) else return false
  is_in_time = any first in 0..rows.size {
    cue.cue_number == max(0, first - 2)
      and cue.cue_row == rows[max(0, first - 2)].text()
      and piece.alters_row(spot, first)
      and every row in 0..first { not piece.alters_row(spot, row) }
  }

  end = spot.lead * piece.method.steps.size + piece.method.points[spot.point].last + 1
  brought_up = rows[min(end, rows.size - 1)]
  cue.lead == spot.lead + 1
    and cue.call == call.label
    and is_in_time
    and cue.new_row == brought_up.text()
    and brought_up.bells.get(cue.place - 1) == bell
}

// Lists the calls in order, leaving out any that would come after the bells have stopped.
pub fn cues_of(ringing: Ringing, bell: Int) -> List<Cue> {
  spec spots = spots_rung(ringing)
  claim result.size == spots.size
  claim every index, cue in result { is_cue_for(cue, ringing, spots[index], bell) }

  // A conductor who reads down the sheet never finds that the time for a call has gone by.
  claim every index in 1..result.size { result[index - 1].cue_number <= result[index].cue_number }

  var cues = List<Cue>()
  for spot in spots_rung(ringing) { cues.push(cue_for(ringing, spot, bell)) }

  cues
}

fn spots_rung(ringing: Ringing) -> List<Spot> {
  // Each call that's rung is listed once, in order, and no other is.
  claim every spot: Spot { result.has(spot) == is_rung(ringing, spot) }
  claim every later in 0..result.size {
    every earlier in 0..later { is_before(result[earlier], result[later]) }
  }

  piece = ringing.piece
  var spots = List<Spot>()
  for lead in 0..piece.leads {
    for point in 0..piece.method.points.size {
      invariant every other: Spot {
        spots.has(other) == (is_before(other, Spot { lead, point }) and is_rung(ringing, other))
      }

      spot = Spot { lead, point }
      if piece.call_at(spot) is not none and not ringing.is_faded(spot) { spots.push(spot) }
    }
  }

  spots
}

fn cue_for(ringing: Ringing, spot: Spot, bell: Int) -> Cue {
  proved require is_rung(ringing, spot)
  claim is_cue_for(result, ringing, spot, bell)

  piece = ringing.piece
  call = piece.call_at(spot) else panic("only a call is rung")
  cue_number = row_to_call_in(piece.takes_effect_at(spot))
  new_row = ringing.rows[min(piece.last_row_of(spot), ringing.changes())]
  Cue {
    lead: spot.lead + 1,
    call: call.label,
    cue_number,
    cue_row: ringing.rows[cue_number].text(),
    new_row: new_row.text(),
    place: new_row.place_of(bell) + 1,
  }
}
