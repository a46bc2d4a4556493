// Suggests short ways to finish a piece so that it's approved.
import ./piece { LeadCount, Piece, Spot }
import ./ringing { Ringing, ring }
import ./search { Route, Search }
import ./truth { is_repeated }

const most_suggested = 4

// If there's no way home from the last true lead, leads are given up one at a time.
const most_given_up = 12

// `piece` is the whole of the finished piece, whose first `kept` leads are the original's.
pub type Ending { pub readonly piece: Piece, pub readonly kept: Int, pub readonly changes: Int }
  claim ring(@piece).is_approved() and @changes == ring(@piece).changes()

// The piece has the original's title and method, and its calls in the first `kept` leads.
spec fn carries_on(piece: Piece, original: Piece, kept: Int) -> Bool {
  piece.title == original.title
    and piece.method == original.method
    and kept <= piece.leads
    and every spot: Spot {
      spot.lead >= kept or piece.call_at(spot) == original.call_at(spot)
    }
}

// No more than twelve leads are given up, of those before the first repeat, or of all if there's
// none.
spec fn keeps_enough(ringing: Ringing, kept: Int) -> Bool {
  is_near_a_repeat = any row in 0..ringing.rows.size {
    is_repeated(ringing.rows, row) and row <= (kept + 13) * ringing.piece.method.steps.size
  }

  0 <= kept <= ringing.piece.leads and (kept + 12 >= ringing.piece.leads or is_near_a_repeat)
}

// The shortest come first, and then those with the fewest calls. An approved piece gets none.
pub fn suggest_endings(piece: Piece) -> List<Ending> {
  claim every ending in result { carries_on(ending.piece, piece, ending.kept) }
  claim every ending in result { keeps_enough(ring(piece), ending.kept) }
  claim every index in 1..result.size { result[index - 1].changes <= result[index].changes }
  claim if ring(piece).is_approved() { result.is_empty() }

  ringing = ring(piece)
  if ringing.is_approved() { return [] }
  var endings = keeping_the_most(ringing)
  endings.sort_by(ending => (ending.changes, ending.piece.calls.size))
  endings.truncate(most_suggested)
  endings
}

// A route only counts once it has been checked, since it may be too long to fit, for one thing.
fn keeping_the_most(ringing: Ringing) -> List<Ending> {
  claim every ending in result {
    carries_on(ending.piece, ringing.piece, ending.kept) and keeps_enough(ringing, ending.kept)
  }

  first_repeat = ringing.repeats.first()
  true_leads = if first_repeat is some(repeat) {
    ringing.lead_of(repeat.again)
  } else {
    ringing.piece.leads
  }

  // If the first repeat is of the opening row, the piece was finished there and only needs to stop.
  if first_repeat?.first == 0 and finish(ringing.piece, true_leads + 1, []) is some(ending) {
    return [ending]
  }

  var search = Search(ringing.piece.method)
  for kept in reverse max(0, true_leads - most_given_up)..=true_leads {
    last_row = min(kept * ringing.piece.method.steps.size, ringing.changes())
    routes = search.routes_after(ringing.rows[..last_row + 1])
    endings = routes.filter_map(route => finish(ringing.piece, kept, route))
    if not endings.is_empty() { return endings }
  }

  []
}

fn finish(original: Piece, kept: Int, route: Route) -> Ending? {
  claim if result is some(ending) {
    ending.kept == kept and carries_on(ending.piece, original, kept)
  }

  var piece = copy original
  piece.set_leads(try LeadCount.of(kept + route.size))
  piece.clear_from(kept)
  for offset, calls in route {
    invariant carries_on(piece, original, kept)

    for point, call in calls {
      if call is some(made) { piece.place(Spot { lead: kept + offset, point }, made) }
    }
  }

  ringing = ring(piece)
  if not ringing.is_approved() { return none }
  Ending { piece, kept, changes: ringing.changes() }
}
