// A run of presses on one change of the pattern, which may pass through what a call rings.
import test_tabs { BrowserTab, open_tab, wait }
import ./helpers { calls, enter, from_save, in_pattern_panel, link_to, row, saved_piece }
import ./rules/method { Call }
import ./rules/pattern_edit { with_method }
import ./rules/piece { Piece, Spot }
import ./rules/reshaping { Reshaped, with_change }
import ./rules/sketches { Sketch }

with test_tabs

// Presses between this place and the next.
fn press(tab: BrowserTab, place: Int, change: Int = 12) {
  tab.click("Change {change}: swap {place} and {place + 1}")
}

test "a plain change that's pressed through the bob's keeps the bob and its calls" {
  tab = in_pattern_panel()
  press(tab, 2)
  expect tab.is_visible("That left no place for 2 calls. Undo will put things back.")
  press(tab, 4)
  expect tab.value("Pairs of change 12") == "2-3 4-5"
  expect calls(tab) == "BPBSSP" and row(tab, 12) == "123564"
  tab.click("With a bob")
  expect tab.value("Pairs of change 12") == "2-3 5-6"
  tab.click("Plain lead")
  tab.click("Undo")
  expect tab.value("Pairs of change 12") == "2-3 5-6" and calls(tab) == "PPPSSP"
  tab.click("Undo")
  expect tab.is_visible("Plain Bob Minor") and calls(tab) == "BPBSSP" and tab.is_disabled("Undo")
}

test "a single that's pressed through the plain change keeps its calls" {
  tab = in_pattern_panel()
  tab.click("With a single")
  press(tab, 3)
  press(tab, 5)
  expect tab.value("Pairs of change 12") == "3-4"
  expect calls(tab) == "BPBSSP" and row(tab, 48) == "165342"
}

// The spots whose calls outlast the edit, which are those that have a place and no later rival.
fn survivors(piece: Piece, edited: Reshaped) -> List<Spot> {
  var landed = Map<Spot, Spot>()
  for from in piece.calls.keys().sorted_by(spot => spot.point) {
    point = edited.point_for(piece.method, from.point, piece.calls[from]) else continue
    landed[Spot { ..from, point }] = from
  }

  landed.values()
}

// Four bells have only five changes, so a few presses often pass through a call's.
test "in any pattern, each press of a run gives what typing would, and says what it drops" (
  sketch: Sketch,
  version: Call?,
  pick: u8,
  presses: [u8; 6],
) {
  set_time_limit(120s)
  steps = sketch.steps.first_items(3)
  calls = sketch.calls + [some(Call.bob), some(Call.single), some(Call.bob)]
  before = Sketch { title: "", bells: 4, steps, leads: 4, calls }.piece()
  index = Int(pick) % steps.size
  tab = from_save(before)
  tab.click("Pattern")
  if version is some(call) { tab.click("With a {call.name}") }

  var change = before.method.steps[index].rung_with(version), placed = before.calls.keys()
  for turn, drawn in presses {
    pair = (drawn + turn) % 3
    press(tab, pair + 1, change: index + 1)
    change = change.toggled(4, pair)
    edited = with_change(before.method, index, version, change) else panic("the change fits")
    expect saved_piece(tab) == with_method(before, edited)

    kept = survivors(before, edited)
    dropped = placed.count(spot => not kept.has(spot))
    expect tab.screen().contains("That left no place") == (dropped > 0)
    expect dropped == 0 or tab.screen().contains("no place for {dropped} call")
    placed = kept
    wait(1m)
  }
}

test "a press that brings back as many calls as it drops still says so" {
  tab = in_pattern_panel()
  press(tab, 2)
  wait(1m)
  expect not tab.is_visible("That left no place for 2 calls. Undo will put things back.")
  press(tab, 2)
  expect calls(tab) == "BPBPPP"
  expect tab.is_visible("That left no place for 2 calls. Undo will put things back.")
}

test "a run goes on after a look at another version of the lead, or at another panel" {
  tab = in_pattern_panel()
  press(tab, 2)
  for place in ["With a bob", "Plain lead", "Call sheet", "Pattern"] { tab.click(place) }

  press(tab, 4)
  expect calls(tab) == "BPBSSP"
}

type Interruption =
  | other_change
  | other_version
  | typing
  | title
  | call
  | undo
  | undo_and_redo
  | opening
  | other_tab
  | reload

// Each leaves the piece as the first press did, so nothing but the interruption itself can tell.
test "anything else that's done between two presses ends their run" {
  set_time_limit(120s)
  tab = in_pattern_panel()
  press(tab, 2)
  pressed = saved_piece(tab)
  match each(Interruption.all) {
    :other_change => for _ in 0..2 { press(tab, 1, change: 1) }
    :other_version => {
      tab.click("With a single")
      for _ in 0..2 { press(tab, 1) }
      tab.click("Plain lead")
    }
    :typing => for pairs in ["", "1-2 3-4 5-6"] { enter(tab, "Pairs of change 1", pairs) }
    :title => for title in ["Mine", "One call astray"] { enter(tab, "Title", title) }
    :call => for label in ["Row 72: no call", "Row 72: Single"] { tab.click(label) }
    :undo => {
      press(tab, 1)
      tab.click("Undo")
    }
    :undo_and_redo => for button in ["Undo", "Redo"] { tab.click(button) }
    :opening => tab.visit(link_to(pressed))
    :other_tab => {
      other = open_tab("/")
      for label in ["Row 72: no call", "Undo"] { other.click(label) }
    }
    :reload => tab.reload()
  }

  wait(1s)
  expect saved_piece(tab) == pressed
  tab.click("Pattern")
  press(tab, 4)
  expect tab.value("Pairs of change 12") == "2-3 4-5" and calls(tab) == "PPPSSP"
}
