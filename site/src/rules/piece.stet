// A piece is a method, a number of leads, and the calls that the conductor makes along the way.
import ./change { Change }
import ./method { Call, Method, alters }
import ./saved_form { SavedForm, saved_form_of }

// This is room for a peal of 5,000 changes, if a lead has eight or more.
pub const most_leads = 700

pub type LeadCount = Int where 1 <= it <= most_leads

// One call point of one lead. Both are counted from 0.
pub data Spot { lead: Int, point: Int }

pub spec fn is_before(a: Spot, b: Spot) -> Bool {
  a.lead < b.lead or (a.lead == b.lead and a.point < b.point)
}

pub type Piece {
  pub title: Text,
  pub readonly method: Method,
  pub readonly leads: LeadCount,
  pub readonly calls: Map<Spot, Call>,
}
  // A call is only ever at a point where it's allowed.
  claim every spot, call in @calls { 0 <= spot.lead < @leads and @method.allows(spot.point, call) }

// A piece is stored as its saved form, and reading that back checks every rule again.
pub Piece is StandIn {
  fn stand_in(self) -> SavedForm { saved_form_of(self) }

  fn from_stand_in(take form: SavedForm) -> Piece? { form.piece() }
}

pub fn Piece.plain(title: Str, method: Method, leads: LeadCount) -> Piece {
  claim result.title == title and result.method == method and result.leads == leads
  claim result.calls.is_empty()

  Piece { title, method, leads, calls: Map() }
}

pub fn Piece.name(self) -> Text {
  if @title.is_blank() { "Untitled" } else { @title }
}

// How many changes there are, if the last lead is rung to its end.
pub fn Piece.full_length(self) -> Int { @leads * @method.steps.size }

pub fn Piece.allows(self, spot: Spot, call: Call) -> Bool {
  0 <= spot.lead < @leads and @method.allows(spot.point, call)
}

pub fn Piece.call_at(self, spot: Spot) -> Call? { copy @calls.get(spot) }

pub fn Piece.spots_in(self, lead: Int) -> List<Spot> {
  List.filled_by(@method.points.size, point => Spot { lead, point })
}

// The change at this index is one of the spot's own steps, in the spot's own lead.
pub spec fn Piece.covers(self, spot: Spot, index: Int) -> Bool {
  start = spot.lead * @method.steps.size
  @method.points.get(spot.point) is some(run) and start + run.first <= index <= start + run.last
}

// The call at this spot alters the change that makes this row.
pub spec fn Piece.alters_row(self, spot: Spot, row: Int) -> Bool {
  @calls.get(spot) is some(call)
    and @covers(spot, row - 1)
    and alters(call, @method.steps[row - 1 - spot.lead * @method.steps.size])
}

// The change that's rung after this many others.
pub fn Piece.change_at(self, index: Size) -> Change {
  spec asked = @method.steps[index % @method.steps.size]
  claim result.fits(@method.bells)

  // A call alters its own steps of its own lead, and every other step is plain.
  claim every spot, made in @calls {
    if @covers(spot, index) { result == asked.rung_with(made) }
  }

  claim result == asked.plain or any spot, _ in @calls { @covers(spot, index) }

  (lead, step) = (index / @method.steps.size, index % @method.steps.size)
  call = if @method.point_at(step) is some(point) { @call_at(Spot { lead, point }) } else { none }
  @method.steps[step].rung_with(call)
}

// The number of the first row that any call at this spot could alter.
pub fn Piece.first_row_of(self, spot: Spot) -> Int {
  spot.lead * @method.steps.size + @method.points[spot.point].first + 1
}

pub fn Piece.last_row_of(self, spot: Spot) -> Int {
  spot.lead * @method.steps.size + @method.points[spot.point].last + 1
}

// How many changes of the lead follow the spot's point. Unlike the point's number, that stays the
// same when an edit to the pattern adds an earlier point.
pub fn Piece.changes_after(self, spot: Spot) -> Int {
  @method.steps.size - 1 - @method.points[spot.point].last
}

// The first row that the spot's call alters, which may be partway through its point. For a spot
// that has no call, it's where the point begins.
pub fn Piece.takes_effect_at(self, spot: Spot) -> Int {
  claim if @calls.has(spot) {
    @alters_row(spot, result) and every row in 0..result { not @alters_row(spot, row) }
  }

  call = @call_at(spot) else return @first_row_of(spot)
  run = @method.points[spot.point]
  unaltered = @method.steps[run.first..run.last + 1].find_where(step => step.is_altered_by(call))
  @first_row_of(spot) + (unaltered else panic("a call is only allowed where it alters something"))
}

spec fn Piece.differs_only_in_calls(self, before: Piece) -> Bool {
  @title == before.title and @method == before.method and @leads == before.leads
}

spec fn Piece.differs_only_at(self, spot: Spot, before: Piece) -> Bool {
  @differs_only_in_calls(before) and every other: Spot {
    other == spot or @calls.get(other) == before.calls.get(other)
  }
}

// Makes this call at the spot, in place of any other. It does nothing where that isn't allowed.
pub fn Piece.place(edit self, spot: Spot, call: Call) {
  claim @call_at(spot) == if @allows(spot, call) { some(call) } else { old @call_at(spot) }
  claim @differs_only_at(spot, old self)

  if @allows(spot, call) { @calls[spot] = call }
}

pub fn Piece.clear(edit self, spot: Spot) {
  claim @call_at(spot) is none and @differs_only_at(spot, old self)

  _ = @calls.swap_remove(spot)
}

// Takes the calls out of this lead and all the later ones.
pub fn Piece.clear_from(edit self, lead: Int) {
  claim @differs_only_in_calls(old self)
  claim every spot: Spot {
    @call_at(spot) == if spot.lead < lead { (old self).call_at(spot) } else { none }
  }

  @calls.retain((spot, _) => spot.lead < lead)
}

// Steps through the calls that the spot allows, and then back to none.
pub fn Piece.cycle(edit self, spot: Spot) {
  spec was = (old self).call_at(spot)
  claim @differs_only_at(spot, old self)
  claim (@call_at(spot) == some(:bob)) == (was is none and @allows(spot, :bob))
  claim (@call_at(spot) == some(:single))
    == (@allows(spot, :single) and (was == some(:bob) or (was is none and not @allows(spot, :bob))))

  current = @call_at(spot)
  later = Call.all.filter(call => current is not some(made) or Int(call) > Int(made))
  match later.first_where(call => @allows(spot, call)) {
    some(call) => @place(spot, call)
    none => @clear(spot)
  }
}

pub fn Piece.can_move(self, from: Spot, to: Spot) -> Bool {
  // There's a call to move, and each call that moves is allowed where it lands.
  claim result
    == (@calls.has(from) and every spot, made in @calls {
      (spot != from or @allows(to, made)) and (spot != to or @allows(from, made))
    })

  call = @call_at(from) else return false
  @allows(to, call) and (@call_at(to) is not some(displaced) or @allows(from, displaced))
}

// A call that's already at `to` trades places with the one that moves, so a move never loses one.
pub fn Piece.move(edit self, from: Spot, to: Spot) {
  claim if (old self).can_move(from, to) {
    @call_at(to) == (old self).call_at(from) and @call_at(from) == (old self).call_at(to)
  } else {
    identical(self, old self)
  }

  claim every other: Spot {
    other == from or other == to or @call_at(other) == (old self).call_at(other)
  }

  claim @differs_only_in_calls(old self)

  if not @can_move(from, to) { return }
  (moved, displaced) = (@call_at(from), @call_at(to))
  if displaced is some(call) { @place(from, call) } else { @clear(from) }
  if moved is some(call) { @place(to, call) }
}

// The nearest spot that this one's call can move to. `direction` is 1 for later or -1 for earlier.
pub fn Piece.next_move(self, from: Spot, direction: Int) -> Spot? {
  claim if result is some(to) { @can_move(from, to) }

  points = @method.points.size
  var index = from.lead * points + from.point + direction
  while 0 <= index < @leads * points {
    to = Spot { lead: index / points, point: index % points }
    if @can_move(from, to) { return to }
    index += direction
  }

  none
}

// Adds plain leads at the end, or takes leads off along with their calls.
pub fn Piece.set_leads(edit self, leads: LeadCount) {
  claim @leads == leads and @title == old @title and @method == old @method
  claim every spot: Spot {
    @call_at(spot) == if spot.lead < leads { (old self).call_at(spot) } else { none }
  }

  @clear_from(leads)
  @leads = leads
}
