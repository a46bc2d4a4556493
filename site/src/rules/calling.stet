// The calling is the list of calls that the conductor takes up the tower.
import fields
import ./ringing { Ringing }
import ./striking { row_to_call_in }

// The conductor calls during `cue_row`, and `new_row` is the row that the call has brought up once
// it's over. `place` is where the conductor's own bell is in that one.
pub data Cue { lead: Int, call: Text, cue_number: Int, cue_row: Text, new_row: Text, place: Int }

pub Cue is fields.Fields

// Lists the calls in order, leaving out any that would come after the bells have stopped.
pub fn calling_of(ringing: Ringing, bell: Int) -> List<Cue> {
  piece = ringing.piece
  var cues = List<Cue>()
  for lead in 0..piece.leads {
    for spot in piece.spots_in(lead) {
      call = piece.call_at(spot) else continue
      if piece.first_row_of(spot) > ringing.changes() { continue }
      cue_number = row_to_call_in(piece.first_row_of(spot))
      new_row = ringing.rows[min(piece.last_row_of(spot), ringing.changes())]
      cues.push(Cue {
        lead: lead + 1,
        call: call.label,
        cue_number,
        cue_row: ringing.rows[cue_number].text(),
        new_row: new_row.text(),
        place: new_row.place_of(bell) + 1,
      })
    }
  }

  cues
}
