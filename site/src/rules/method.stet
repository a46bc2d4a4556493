// A method is the pattern of changes that the bells repeat. Once through it is called a lead.
import ./change { BellCount, Change }

pub const longest_lead = 64

pub table Call | label: Str | letter: Str {
  bob          | "Bob"      | "B"
  single       | "Single"   | "S"
}

// One change of the lead, and what each call puts in its place. At most steps the three are equal.
pub data Step { plain: Change, bob: Change, single: Change }

pub fn Step.always(change: Change) -> Step { Step { plain: change, bob: change, single: change } }

pub fn Step.rung_with(self, call: Call?) -> Change {
  claim if call is none { result == @plain }
  claim if call == some(:bob) { result == @bob }
  claim if call == some(:single) { result == @single }

  match call {
    some(:bob) => @bob
    some(:single) => @single
    none => @plain
  }
}

// The call rings something other than the plain change at this step.
pub spec fn alters(call: Call, step: Step) -> Bool {
  match call {
    :bob => step.bob != step.plain
    :single => step.single != step.plain
  }
}

pub fn Step.is_altered_by(self, call: Call) -> Bool {
  claim result == alters(call, self)

  @rung_with(call) != @plain
}

fn Step.fits(self, bells: BellCount) -> Bool {
  @plain.fits(bells) and @bob.fits(bells) and @single.fits(bells)
}

// A run of steps that a call can alter. One call covers the whole run.
pub data CallPoint { first: Size, last: Size }

// The points are the longest runs of steps that some call alters, in order. That leaves no choice.
spec fn are_points_of(points: [CallPoint], steps: [Step]) -> Bool {
  are_apart = every later in 0..points.size {
    every earlier in 0..later { points[earlier].last + 1 < points[later].first }
  }

  are_apart and every index, step in steps {
    is_covered = any point in points { point.first <= index <= point.last }
    is_covered == (alters(:bob, step) or alters(:single, step))
  }
}

pub type Method {
  pub readonly bells: BellCount,
  pub readonly steps: List<Step>,
  pub readonly points: List<CallPoint>,
}
  claim 1 <= @steps.size <= longest_lead
  claim every step in @steps { step.fits(@bells) }
  claim every point in @points { point.first <= point.last < @steps.size }
  claim are_points_of(@points, @steps)

// Returns none if the lead is empty or too long, or if it swaps places that there are no bells for.
pub fn Method.of(bells: BellCount, steps: [Step]) -> Method? {
  claim (result is not none) == (1 <= steps.size <= 64 and every step in steps { step.fits(bells) })
  claim if result is some(method) { method.bells == bells and method.steps == steps }

  if not (1 <= steps.size <= longest_lead and steps.all(step => step.fits(bells))) { return none }
  Method { bells, steps: steps.list(), points: find_points(steps) }
}

fn find_points(steps: [Step]) -> List<CallPoint> {
  claim every point in result { point.first <= point.last < steps.size }
  claim are_points_of(result, steps)

  var points = List<CallPoint>()
  for index, step in steps {
    if not Call.all.any(call => step.is_altered_by(call)) { continue }
    if edit points.last() is some(point) and point.last + 1 == index {
      point.last = index
    } else {
      points.push(CallPoint { first: index, last: index })
    }
  }

  points
}

// The calls alter the same steps of both methods.
pub spec fn are_called_alike(a: Method, b: Method) -> Bool {
  a.steps.size == b.steps.size and every index in 0..a.steps.size {
    every call: Call { alters(call, a.steps[index]) == alters(call, b.steps[index]) }
  }
}

pub proof fn called_alike_same_points(a: Method, b: Method) {
  require are_called_alike(a, b)
  claim a.points == b.points

  points_agree_until(a, b, max(a.points.size, b.points.size))
}

proof fn points_agree_until(a: Method, b: Method, count: Size) {
  require are_called_alike(a, b)
  claim every index in 0..count { a.points.get(index) == b.points.get(index) }

  if count > 0 {
    points_agree_until(a, b, count - 1)
    next_point_is_covered(a, b, count - 1)
    next_point_is_covered(b, a, count - 1)
  }
}

// If the earlier points agree, the second method's next one starts no later than the first's, and
// ends no sooner if they start together.
proof fn next_point_is_covered(a: Method, b: Method, next: Size) {
  require are_called_alike(a, b)
  require every index in 0..next { a.points.get(index) == b.points.get(index) }
  claim if a.points.get(next) is some(own) {
    b.points.get(next) is some(other)
      and other.first <= own.first
      and (other.first < own.first or own.last <= other.last)
  }

  if a.points.get(next) is some(own) {
    prove every step in own.first..=own.last { b.point_at(step) is not none }
    prove b.point_at(own.first) is some(point) and point >= next
    spec end = b.points[next].last
    prove b.point_at(end + 1) is none
  }
}

// Which of the lead's call points covers this step, if any does.
pub fn Method.point_at(self, step: Int) -> Int? {
  claim if result is some(point) { 0 <= point < @points.size }
  claim every point, run in @points { (result == some(point)) == (run.first <= step <= run.last) }

  @points.find_where(point => point.first <= step <= point.last)
}

// A call is allowed where it would alter something.
pub fn Method.allows(self, point: Int, call: Call) -> Bool {
  claim result
    == (0 <= point < @points.size and any index, step in @steps {
      @points[point].first <= index <= @points[point].last and alters(call, step)
    })

  @points.get(point) is some(run)
    and @steps[run.first..run.last + 1].any(step => step.is_altered_by(call))
}

pub fn Method.has_point_for(self, call: Call) -> Bool {
  claim result == any point in 0..@points.size { @allows(point, call) }

  @steps.any(step => step.is_altered_by(call))
}

// The whole lead, as it's rung if this call is made at every point.
pub fn Method.changes(self, call: Call?) -> List<Change> {
  @steps.map(step => step.rung_with(call))
}
