// A map of the way home: how many leads it takes at least to get to rounds from a given order. It
// ignores repeated rows, so a real ending may need more, but never fewer.
import ./method { Call, Method }
import ./piece { Piece, Spot }
import ./ringing { ring }

// The search is over bare lists, which give each place's bell, counted from 0.
pub type Order = List<Int>

// The map covers all of the usual methods on up to eight bells, and the last few leads on more.
const most_mapped = 20_000

// With many call points in a lead, the ways to make two calls in it would be too many to try.
const most_with_two_calls = 40

// One way to call a lead. `shuffles` has each of its rows, as they come when it starts from rounds.
pub data LeadKind { calls: List<Call?>, shuffles: List<Order> }

pub fn kinds_of_lead(method: Method) -> List<LeadKind> {
  ways_to_call(method).map(calls => LeadKind { calls, shuffles: shuffles_of(method, calls) })
}

// The lead has this call at this point, and no other.
spec fn has_only(calls: [Call?], point: Int, call: Call) -> Bool {
  calls.get(point) == some(some(call))
    and every other, made in calls { other == point or made is none }
}

fn ways_to_call(method: Method) -> List<List<Call?>> {
  // However many points there are, each call is tried by itself wherever it's allowed.
  claim every point in 0..method.points.size {
    every call: Call {
      if method.allows(point, call) {
        any calls in result { has_only(calls, point, call) }
      }
    }
  }

  plain: List<Call?> = List.filled(method.points.size, none)
  var ways: List<List<Call?>> = [plain], doubled = List<List<Call?>>()
  for point in 0..method.points.size {
    invariant every earlier in 0..point {
      every call: Call {
        if method.allows(earlier, call) {
          any calls in ways { has_only(calls, earlier, call) }
        }
      }
    }

    allowed = Call.all.filter(call => method.allows(point, call))
    for calls in ways[1..] {
      doubled.append(allowed.map(call => with_call(calls, point, call)))
    }

    ways.append(allowed.map(call => with_call(plain, point, call)))
  }

  ways + doubled.first_items(most_with_two_calls)
}

fn with_call(take calls: List<Call?>, point: Int, call: Call) -> List<Call?> {
  calls[point] = call
  calls
}

fn shuffles_of(method: Method, calls: [Call?]) -> List<Order> {
  // With a second lead to follow, the first isn't cut short if it passes through rounds.
  var piece = Piece.plain("", method, 2)
  for point, call in calls {
    if call is some(made) { piece.place(Spot { lead: 0, point }, made) }
  }

  ring(piece).rows[1..method.steps.size + 1].map(row => row.bells.map(bell => bell - 1))
}

pub fn LeadKind.whole(self) -> [Int] { @shuffles[@shuffles.size - 1] }

pub fn shuffled(order: [Int], shuffle: [Int]) -> Order { shuffle.map(place => order[place]) }

// The order that the shuffle turns into this one.
fn unshuffled(order: [Int], shuffle: [Int]) -> Order {
  var before = order.list()
  for place, source in shuffle { before[source] = order[place] }

  before
}

// A number that stands for just this order.
pub fn key_of(order: [Int]) -> Int {
  var key = 0
  for bell in order { key = key * order.size + bell }

  key
}

// `beyond` is the least for any order that isn't listed, or none if those can't get home at all.
pub type Distances { leads: Map<Int, Int>, beyond: Int? }

pub fn Distances.from(self, order: [Int]) -> Int? {
  if @leads.get(key_of(order)) is some(leads) { leads } else { @beyond }
}

// Works back from rounds, a lead at a time.
pub fn map_the_way_home(kinds: [LeadKind]) -> Distances {
  var leads = Map<Int, Int>(), reached = last_leads(kinds), distance = 1
  while not reached.is_empty() {
    if leads.size + reached.size > most_mapped { return Distances { leads, beyond: distance } }
    var further = List<Order>()
    for order in reached {
      if leads.has(key_of(order)) { continue }
      leads[key_of(order)] = distance
      for kind in kinds { further.push(unshuffled(order, kind.whole())) }
    }

    reached = further.filter(order => not leads.has(key_of(order)))
    distance += 1
  }

  Distances { leads, beyond: none }
}

// The orders from which rounds comes at some row of the next lead. A bell that ends every lead
// where it began, as the treble usually does, rules out those that have it elsewhere.
fn last_leads(kinds: [LeadKind]) -> List<Order> {
  rounds = kinds[0].whole().sorted()
  fixed = rounds.filter(place => kinds.all(kind => kind.whole()[place] == place))
  orders = kinds.flat_map(kind => kind.shuffles.map(shuffle => unshuffled(rounds, shuffle)))
  orders.filter(order => fixed.all(place => order[place] == place))
}
