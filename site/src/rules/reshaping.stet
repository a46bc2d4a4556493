// The edits that a conductor can make to a method. Each returns none if it would leave the lead
// empty or too long.
import ./change { BellCount, Change, same_swaps_same_change }
import ./method { Call, Method, Step, alters, are_called_alike }

// A method after an edit. Any steps that were added or taken out start at step `at`.
pub data Reshaped { method: Method, at: Size = 0 }

// Where a step of the earlier method is now, or none if it was taken out. The steps after `at` stay
// as far from the lead's end as they were.
pub fn Reshaped.step_for(self, earlier: Method, step: Size) -> Int? {
  shifted = step + @method.steps.size - earlier.steps.size
  if step < @at { step } else if shifted >= @at { shifted } else { none }
}

// The earlier method's step is now in this point, and the call alters it.
pub spec fn Reshaped.still_alters(
  self,
  earlier: Method,
  step: Size,
  point: Int,
  call: Call,
) -> Bool {
  @step_for(earlier, step) is some(now)
    and @method.points.get(point) is some(run)
    and run.first <= now <= run.last
    and alters(call, @method.steps[now])
}

// Where a call at the earlier method's point goes. It follows the first of its steps that it
// alters.
pub fn Reshaped.point_for(self, earlier: Method, point: Size, call: Call) -> Int? {
  require point < earlier.points.size
  spec own = earlier.points[point]
  claim if result is some(to) {
    any step in own.first..=own.last { @still_alters(earlier, step, to, call) }
  }

  claim if result is none {
    every step in own.first..=own.last {
      every to in 0..@method.points.size { not @still_alters(earlier, step, to, call) }
    }
  }

  run = earlier.points[point]
  for step in run.first..run.last + 1 {
    now = @step_for(earlier, step) else continue
    if @method.steps.get(now)?.is_altered_by(call) == true { return @method.point_at(now) }
  }

  none
}

// Every step of the earlier method, but perhaps one, is unaltered and is where `step_for` says.
spec fn Reshaped.keeps_steps_of(self, earlier: Method, but: Int?) -> Bool {
  @method.bells == earlier.bells and every index, step in earlier.steps {
    index == but or (@step_for(earlier, index) is some(now) and @method.steps.get(now) == step)
  }
}

// Sets one change, as it's rung plain or with a call. A call that didn't alter a step still doesn't
// after the plain change is edited.
pub fn with_change(method: Method, index: Int, call: Call?, change: Change) -> Reshaped? {
  claim (result is not none) == (0 <= index < method.steps.size and change.fits(method.bells))
  claim if result is some(edited) {
    edited.keeps_steps_of(method, but: index)
      and edited.step_for(method, index) == index
      and edited.method.steps[index].rung_with(call) == change
  }

  // Editing one call leaves the plain change and the other call alone. Editing the plain change
  // leaves alone each call that altered it, and makes no new one.
  claim if result is some(edited) {
    (was, now) = (method.steps[index], edited.method.steps[index])
    (call is none or now.plain == was.plain) and every other: Call {
      call == some(other)
        or now.rung_with(other) == if alters(other, was) { was.rung_with(other) } else { now.plain }
    }
  }

  var steps = copy method.steps
  edit step = try steps.get(index)
  match call {
    some(:bob) => step.bob = change
    some(:single) => step.single = change
    none => step = with_plain_change(step, change)
  }

  Reshaped { method: try Method.of(method.bells, steps) }
}

fn with_plain_change(take step: Step, plain: Change) -> Step {
  Step {
    plain,
    bob: if step.is_altered_by(:bob) { step.bob } else { plain },
    single: if step.is_altered_by(:single) { step.single } else { plain },
  }
}

// Replaces the whole plain lead. What the calls do stays as far from the lead's end as it was.
pub fn with_plain_lead(method: Method, changes: [Change]) -> Reshaped? {
  var steps = List<Step>()
  for index, change in changes {
    steps.push(match method.steps.get(index + method.steps.size - changes.size) {
      some(step) => with_plain_change(step, change)
      none => Step.always(change)
    })
  }

  Reshaped { method: try Method.of(method.bells, steps) }
}

// The new change differs from the one before it, since the same one twice would repeat a row.
pub fn with_step_added(method: Method) -> Reshaped? {
  claim (result is none) == (method.steps.size == 64)
  claim if result is some(edited) { edited.keeps_steps_of(method, but: none) }

  is_after_front_swap = method.steps[method.steps.size - 1].plain.swaps(0)
  change = Change.picking(method.bells, pair => pair > 0 or not is_after_front_swap)
  steps = method.steps + [Step.always(change)]
  Reshaped { method: try Method.of(method.bells, steps), at: method.steps.size }
}

pub fn without_step(method: Method, index: Int) -> Reshaped? {
  claim (result is none) == (method.steps.size == 1)
  claim if result is some(edited) {
    edited.method.steps.size == method.steps.size - 1 and edited.keeps_steps_of(method, but: index)
  }

  claim if result is some(edited) { edited.step_for(method, index) is none }

  steps = method.steps[..index] + method.steps[index + 1..]
  Reshaped { method: try Method.of(method.bells, steps), at: index }
}

// Each bell that was there before swaps as it did, if its partner still is. Each new one swaps with
// the place before it just when that isn't in a swap already.
spec fn is_refitted(before: Change, had: Int, after: Change, bells: Int) -> Bool {
  every place in 1..bells {
    after.swaps(place - 1)
      == if place < had { before.swaps(place - 1) } else { not after.swaps(place - 2) }
  }
}

// Keeps the swaps that there are still bells for. New bells are added one at a time, and each swaps
// with the place before it if that had no swap.
pub fn with_bells(method: Method, bells: BellCount) -> Reshaped? {
  claim result is some(edited)
    and edited.method.bells == bells
    and edited.method.steps.size == method.steps.size
    and every index, step in edited.method.steps {
      every call: Call? {
        is_refitted(method.steps[index].rung_with(call), method.bells, step.rung_with(call), bells)
      }
    }

  steps = method.steps.map(step => Step {
    plain: refit(step.plain, method.bells, bells),
    bob: refit(step.bob, method.bells, bells),
    single: refit(step.single, method.bells, bells),
  })

  Reshaped { method: try Method.of(bells, steps) }
}

// `picking` passes over a new pair whose lower place is already in a swap.
fn refit(change: Change, had: BellCount, bells: BellCount) -> Change {
  claim every pair in result.pairs { pair < bells - 1 }
  claim is_refitted(change, had, result, bells)

  Change.picking(bells, pair => change.swaps(pair) or pair + 1 >= had)
}

// Taking added bells away gives back the change, so no two changes become one when they're added.
proof fn refit_is_undone(change: Change, had: BellCount, bells: BellCount) {
  spec undone = refit(refit(change, had, bells), bells, had)

  require change.fits(had) and had <= bells

  claim undone == change

  same_swaps_same_change(undone, change)
}

pub proof fn added_bells_keep_the_method(method: Method, larger: Method) {
  spec bells = larger.bells

  require bells >= method.bells and with_bells(method, bells)?.method == larger

  claim are_called_alike(larger, method)
  claim with_bells(larger, method.bells)?.method.steps == method.steps

  prove every step in method.steps {
    refit(refit(step.plain, method.bells, bells), bells, method.bells) == step.plain
      and refit(refit(step.bob, method.bells, bells), bells, method.bells) == step.bob
      and refit(refit(step.single, method.bells, bells), bells, method.bells) == step.single
  } by {
    refit_is_undone(step.plain, method.bells, bells)
    refit_is_undone(step.bob, method.bells, bells)  // A call's change is refitted in the same way.
    refit_is_undone(step.single, method.bells, bells)  // So a call that differed still does.
  }
}
