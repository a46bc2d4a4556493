// What becomes of a piece's calls when its pattern is edited. reshaping.stet has the edits.
import ./change { BellCount }
import ./method { called_alike_same_points }
import ./piece { Piece, Spot, is_before }
import ./reshaping { Reshaped, added_bells_keep_the_method, with_bells }

// The edit takes the piece's call at `from` to this spot of the new method.
spec fn lands_at(before: Piece, reshaped: Reshaped, from: Spot, to: Spot) -> Bool {
  before.calls.get(from) is some(call)
    and to.lead == from.lead
    and reshaped.point_for(before.method, from.point, call) == some(to.point)
}

// Carries the calls over to the new method, apart from those that it has no place for. If two
// points have run together, the later one's call stays.
pub fn with_method(before: Piece, reshaped: Reshaped) -> Piece {
  claim result.method == reshaped.method
    and result.title == before.title
    and result.leads == before.leads

  // No call is made up, and none leaves its lead or its steps.
  claim every spot, made in result.calls {
    any from, was in before.calls { was == made and lands_at(before, reshaped, from, spot) }
  }

  // A call that has a place is only lost to a later one that has the same place.
  claim every from, _ in before.calls {
    every spot: Spot {
      if lands_at(before, reshaped, from, spot) {
        any winner, made in before.calls {
          winner.point >= from.point
            and lands_at(before, reshaped, winner, spot)
            and result.call_at(spot) == made
        }
      }
    }
  }

  // If the points are where they were, so is every call that's still allowed.
  claim if result.method.points == before.method.points
      and result.method.steps.size == before.method.steps.size {
    every spot: Spot {
      result.call_at(spot)
        == if before.call_at(spot) is some(made) and result.allows(spot, made) {
          some(made)
        } else {
          none
        }
    }
  }

  var piece = Piece.plain(before.title, reshaped.method, before.leads)
  for lead in 0..before.leads {
    invariant is_carried_over(piece, before, reshaped, Spot { lead, point: 0 })

    for point in 0..before.method.points.size {
      invariant is_carried_over(piece, before, reshaped, Spot { lead, point })

      call = before.call_at(Spot { lead, point }) else continue
      to = reshaped.point_for(before.method, point, call) else continue
      piece.place(Spot { lead, point: to }, call)
    }
  }

  piece
}

// How far `with_method` has got: it has carried over the calls before `next`.
spec fn is_carried_over(piece: Piece, before: Piece, reshaped: Reshaped, next: Spot) -> Bool {
  has_no_others = every spot, made in piece.calls {
    any from, was in before.calls {
      is_before(from, next)
        and was == made
        and lands_at(before, reshaped, from, spot)
        and every rival, _ in before.calls {
          if is_before(rival, next) and lands_at(before, reshaped, rival, spot) {
            rival.point <= from.point
          }
        }
    }
  }

  has_them_all = every from, _ in before.calls {
    every spot: Spot {
      if is_before(from, next) and lands_at(before, reshaped, from, spot) { piece.calls.has(spot) }
    }
  }

  piece.method == reshaped.method
    and piece.title == before.title
    and piece.leads == before.leads
    and has_no_others
    and has_them_all
}

// How many calls an edit to the pattern has dropped. It goes lead by lead, since a press can drop
// the call in one and bring back the call in another.
pub fn calls_lost(before: Piece, after: Piece) -> Int {
  var lost = 0
  for lead in 0..before.leads {
    lost += max(0, calls_in(before, lead) - calls_in(after, lead))
  }

  lost
}

fn calls_in(piece: Piece, lead: Int) -> Int {
  piece.spots_in(lead).count(spot => piece.calls.has(spot))
}

fn on_bells(piece: Piece, bells: BellCount) -> Piece {
  with_method(piece, with_bells(piece.method, bells) else panic("any number of bells will do"))
}

// Adding bells loses no call, and taking them away again gives back the piece.
pub proof fn added_bells_lose_nothing(piece: Piece, bells: BellCount) {
  spec larger = on_bells(piece, bells)

  require bells >= piece.method.bells

  claim larger.method.points == piece.method.points and larger.calls == piece.calls
  claim on_bells(larger, piece.method.bells) == piece

  added_bells_keep_the_method(piece.method, larger.method)
  called_alike_same_points(larger.method, piece.method)

  // The points are the same on either number of bells, so each call stays at its spot both ways.
  if on_bells(larger, piece.method.bells) returns again {
    called_alike_same_points(again.method, piece.method)
    prove again.method == piece.method
    prove every spot: Spot { larger.call_at(spot) == piece.call_at(spot) }
    prove every spot: Spot { again.call_at(spot) == piece.call_at(spot) }
  }
}
