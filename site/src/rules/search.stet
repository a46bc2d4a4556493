// Looks for leads that bring the bells home without repeating a row. It only proposes them, and
// endings.stet checks each one.
import ./homeward { Distances, LeadKind, Order, key_of, kinds_of_lead, map_the_way_home, shuffled }
import ./method { Call, Method }
import ./row { Row }

// A search gives up after looking at this many rows.
const patience = 300_000
const longest_route = 24
const enough_routes = 4
const most_routes = 40

// The calls of each lead in turn.
pub type Route = List<List<Call?>>

pub type Search {
  method: Method,
  kinds: List<LeadKind>,
  distances: Distances,
  rung: Set<Int> = Set(),
  so_far: Route = [],
  found: List<Route> = [],
  effort: Int = 0,
}

pub fn Search.new(method: Method) -> Search {
  kinds = kinds_of_lead(method)
  Search { method, distances: map_the_way_home(kinds), kinds }
}

fn order_of(row: Row) -> Order { row.bells.map(bell => bell - 1) }

// Finds the routes of fewest leads that go on from these rows.
pub fn Search.routes_after(edit self, rows: [Row]) -> List<Route> {
  (@rung, @effort) = (Set.of(rows.map(row => key_of(order_of(row)))), 0)
  start = order_of(rows[rows.size - 1])
  home = key_of(order_of(rows[0]))
  for leads in (@distances.from(start) else return [])..=longest_route {
    if @found.size < enough_routes { @explore(start, home, leads) }
  }

  @found.take()
}

// Tries every way to come home during the last of exactly this many leads.
fn Search.explore(edit self, start: Order, home: Int, leads: Int) {
  for index in 0..@kinds.size {
    if @effort > patience or @found.size >= most_routes { return }
    @effort += 1
    next = shuffled(start, @kinds[index].whole())
    if leads > 1 and not (@distances.from(next) is some(distance) and distance < leads) { continue }

    @so_far.push(@kinds[index].calls)
    (added, stopped_at) = @ring_lead(start, index)
    if leads == 1 and stopped_at == home and @has_no_call_after(index, added.size) {
      @found.push(@so_far)
    } else if leads > 1 and stopped_at is none {
      @explore(next, home, leads - 1)
    }

    for key in added { _ = @rung.swap_remove(key) }
    @so_far.pop()
  }
}

// Notes each row of the lead as rung, until one has been rung before. Returns those that it added,
// and the one that stopped it.
fn Search.ring_lead(edit self, start: Order, kind: Int) -> (List<Int>, Int?) {
  var added = List<Int>()
  for shuffle in @kinds[kind].shuffles {
    key = key_of(shuffled(start, shuffle))
    @effort += 1
    if @rung.has(key) { return (added, key) }
    @rung.add(key)
    added.push(key)
  }

  (added, none)
}

// A call that alters nothing until the bells are home would only make the same ending over again.
fn Search.has_no_call_after(self, kind: Int, step: Int) -> Bool {
  for point, call in @kinds[kind].calls {
    made = call else continue
    first = @method.points[point].first
    if first > step or not @method.steps[first..step + 1].any(it => it.is_altered_by(made)) {
      return false
    }
  }

  true
}
