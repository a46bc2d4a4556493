// The edits that a conductor can make to a method. Each returns none if it would leave the lead
// empty or too long.
import ./change { BellCount, Change }
import ./method { Call, Method, Step }

// Sets one change, as it's rung plain or with a call. A call that didn't alter a step still doesn't
// after the plain change is edited.
pub fn with_change(method: Method, index: Int, call: Call?, change: Change) -> Method? {
  var steps = copy method.steps
  edit step = try steps.get(index)
  match call {
    some(:bob) => step.bob = change
    some(:single) => step.single = change
    none => step = with_plain_change(step, change)
  }

  Method.of(method.bells, steps)
}

fn with_plain_change(take step: Step, plain: Change) -> Step {
  Step {
    plain,
    bob: if step.is_altered_by(:bob) { step.bob } else { plain },
    single: if step.is_altered_by(:single) { step.single } else { plain },
  }
}

// Replaces the whole plain lead. What the calls do stays as far from the lead's end as it was.
pub fn with_plain_lead(method: Method, changes: [Change]) -> Method? {
  var steps = List<Step>()
  for index, change in changes {
    steps.push(match method.steps.get(index + method.steps.size - changes.size) {
      some(step) => with_plain_change(step, change)
      none => Step.always(change)
    })
  }

  Method.of(method.bells, steps)
}

// The new change differs from the one before it, since the same one twice would repeat a row.
pub fn with_step_added(method: Method) -> Method? {
  is_after_front_swap = method.steps[method.steps.size - 1].plain.swaps(0)
  change = Change.picking(method.bells, pair => pair > 0 or not is_after_front_swap)
  Method.of(method.bells, method.steps + [Step.always(change)])
}

pub fn without_step(method: Method, index: Int) -> Method? {
  Method.of(method.bells, method.steps[..index] + method.steps[index + 1..])
}

// Keeps the swaps that there are still bells for. New bells stay put until they're given some.
pub fn with_bells(method: Method, bells: BellCount) -> Method? {
  steps = method.steps.map(step => Step {
    plain: refit(step.plain, bells),
    bob: refit(step.bob, bells),
    single: refit(step.single, bells),
  })

  Method.of(bells, steps)
}

fn refit(change: Change, bells: BellCount) -> Change {
  Change.picking(bells, pair => change.swaps(pair))
}
