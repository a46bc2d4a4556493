import ./library { called }
import ./notation { read_pairs, read_places }
import ./piece { Piece }
import ./saved_form { saved_form_of }
import ./sketches { Sketch, reshaped }

test "editing a plain change doesn't make a call point of it" {
  piece = called("Plain Bob Minor", "BPS")
  form =
    saved_form_of(reshaped(piece, with_change(piece.method, 0, none, read_pairs("1-2 5-6", 6))))
  expect form.plain == "34.16x16x16x16x16x12" and form.bob == "34.16x16x16x16x16x14"
  expect form.calls == "BPS"
}

test "a new plain lead keeps the calls at its end" {
  method = called("Plain Bob Minor", "P").method
  cambridge = with_plain_lead(method, read_places("x36x14x12x36x14x56,12", 6))
  expect cambridge?.method == called("Cambridge Surprise Minor", "P").method
  expect with_plain_lead(method, read_places("x16".repeat(33), 6)) is none
}

test "fewer bells keep the swaps that fit" {
  piece = called("Plain Bob Minor", "P")
  expect saved_form_of(reshaped(piece, with_bells(piece.method, 5))).plain
    == "5.1.5.1.5.1.5.1.5.1.5.125"
}

test "a change that's added alternates with the last" {
  piece = called("Little Bob Minor", "P")
  once = with_step_added(piece.method) else panic("there's room")
  expect saved_form_of(reshaped(piece, with_step_added(once.method))).plain == "x16x14x16x12x16"
}

// The pairs on another number of bells, with any new ones added one at a time.
fn pairs_on(change: Change, had: Int, bells: Int) -> List<Int> {
  var pairs = change.pairs.filter(pair => pair + 2 <= bells)
  for new_place in had..bells {
    if not pairs.has(new_place - 2) { pairs.push(new_place - 1) }
  }

  pairs
}

test "every swap that fits is kept, and new bells pair off" (sketch: Sketch, bells: BellCount) {
  before = sketch.piece().method
  after = with_bells(before, bells)?.method else panic("the edit was refused")
  for call in [none, some(Call.bob), some(Call.single)] {
    expect after.changes(call).map(change => change.pairs)
      == before.changes(call).map(change => pairs_on(change, before.bells, bells))
  }
}

test "a lead-end method on more bells gets the calls that ringers know" {
  (from, to, lead) = each(
    ("Plain Bob Minor", "Plain Bob Royal", "x10x10x10x10x10,12"),
    ("Cambridge Surprise Minor", "Yorkshire Surprise Major", "x38x14x58x16x12x38x14x78,12"),
    ("Little Bob Minor", "Little Bob Maximus", "x1Tx14,12"),
    ("Grandsire Doubles", "Grandsire Triples", "3.1.7.1.7.1.7.1.7.1.7.1.7.1"),
  )

  (piece, known) = (called(from, "BPS"), called(to, "BPS"))
  larger = reshaped(piece, with_bells(piece.method, known.method.bells))
  typed = reshaped(larger, with_plain_lead(larger.method, read_places(lead, known.method.bells)))
  expect typed.method == known.method and typed.calls == known.calls
}

test "a call whose last bell stayed put gets a swap there, which is why calls need checking" {
  method = with_bells(called("Plain Bob Minimus", "P").method, 6)?.method
  form = saved_form_of(Piece.plain("", method else panic("the edit was refused"), 1))
  expect (form.bob, form.single) == ("x16x16x16x16", "x16x16x16x1236")
}

test "a new plain lead is rung as it was typed, and no call comes of it" (
  first: Sketch,
  second: Sketch,
) {
  before = first.piece().method
  typed = Sketch { ..second, bells: first.bells }.piece().method.changes(none)
  after = with_plain_lead(before, typed)?.method else panic("the edit was refused")
  expect after.changes(none) == typed
  for from_end, step in after.steps.reversed() {
    was = copy before.steps.reversed().get(from_end) else Step.always(step.plain)
    expect step.bob == if was.bob == was.plain { step.plain } else { was.bob }
    expect step.single == if was.single == was.plain { step.plain } else { was.single }
  }
}
