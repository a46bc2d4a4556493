// Carrying a call by mouse or finger, and where it lands.
import test_tabs { BrowserTab, css, open_tab, wait }
import ./helpers { Hand, aim_at, aim_in, calls, enter, from_link, open_piece, row, verdict }
import ./rules/sketches { made_up }

with test_tabs

test "the page shows what a drop would do, and the drop is one step to undo" {
  tab = open_tab("/")
  Hand.mouse.carry(tab, "Row 60: Single", aim_in(tab, "#lead-2", 42.0, 20.0))
  expect calls(tab) == "BSBSPP" and row(tab, 24) == "132645" and tab.is_disabled("Undo")
  Hand.mouse.move(tab, aim_in(tab, "#lead-6", 60.0, 100.0))
  expect calls(tab) == "BPBSPS" and verdict(tab) == "Approved" and tab.is_visible("Preview")
  Hand.mouse.release(tab)
  expect not tab.is_visible("Preview")
  expect calls(tab) == "BPBSPS" and tab.count(css(".in-hand")) == 0
  tab.click("Undo")
  expect calls(tab) == "BPBSSP" and tab.is_disabled("Undo")
}

test "the calls' positions follow a drag, and the calling waits for the drop" {
  tab = open_tab("/")
  expect tab.texts(css(".spot")) == ["Bob W", "+", "Bob B", "Single sB", "Single sT", "+"]
  Hand.mouse.carry(tab, "Row 12: Bob", aim_in(tab, "#lead-2", 42.0, 20.0))

  // Leads 2 to 5 now end at 135642, 135426, 153264 and 135642.
  expect tab.texts(css(".spot")) == ["+", "Bob F", "Bob H", "Single sW", "Single sF", "+"]
  expect tab.value("Calling") == "W B sB sT /6"
  Hand.mouse.release(tab)
  expect tab.value("Calling") == "F H sW sF /6"
}

test "the bell's old path stays in view during a drag" {
  tab = open_tab("/")
  before = tab.attribute(css("#lead-3 .trace"), "d")
  Hand.mouse.carry(tab, "Row 12: Bob", aim_in(tab, "#lead-2", 42.0, 20.0))
  expect tab.attribute(css("#lead-3 .former"), "d") == before
  Hand.mouse.release(tab)
  expect tab.count(css(".former")) == 0
}

test "a call from the tray replaces the one that it lands on, and one from a lead trades places" {
  tab = open_tab("/")
  tab.drag("New single", css("#lead-1"))
  expect calls(tab) == "SPBSSP"
  tab.drag("Row 36: Bob", "Row 60: Single")
  expect calls(tab) == "SPSSBP"
}

test "a call in the tray that's only pressed says how it's used" {
  tab = open_tab("/")
  tab.click("New bob")
  expect tab.is_visible("Drag it onto a lead, or press a + under one.")
  expect calls(tab) == "BPBSSP" and tab.is_disabled("Undo")
}

test "a call that's dropped on the tray is removed" {
  tab = open_tab("/")
  Hand.mouse.carry(tab, "Row 36: Bob", aim_in(tab, "#tray", 42.0, 20.0))
  expect tab.texts(css("#tray-hint")) == ["Drop it here to remove it."]
  Hand.mouse.release(tab)
  expect calls(tab) == "BPPSSP"
}

test "a drop that's off the leads, or back where it began, changes nothing" {
  tab = open_tab("/")
  Hand.mouse.carry(tab, "Row 36: Bob", aim_in(tab, "#lead-2", 42.0, 20.0))
  Hand.mouse.move(tab, aim_in(tab, ".verdict", 300.0, 10.0))
  Hand.mouse.release(tab)
  Hand.mouse.carry(tab, "Row 36: Bob", aim_in(tab, "#lead-2", 42.0, 20.0))
  Hand.mouse.move(tab, aim_in(tab, "#spot-3-1", 20.0, 10.0))
  Hand.mouse.release(tab)
  Hand.mouse.carry(tab, "New bob", aim_in(tab, "#lead-6", 42.0, 20.0))
  Hand.mouse.move(tab, aim_in(tab, "#lead-6", 160.0, 100.0))
  Hand.mouse.release(tab)
  expect calls(tab) == "BPBSSP" and tab.is_disabled("Undo")
}

test "Escape cancels a drag, and other keys don't edit during one" {
  tab = open_tab("/")
  Hand.mouse.carry(tab, "Row 60: Single", aim_in(tab, "#lead-2", 42.0, 20.0))
  tab.press("delete")
  tab.press("escape")
  expect calls(tab) == "BPBSSP"
  Hand.mouse.move(tab, aim_in(tab, "#spot-5-1", 20.0, 10.0))
  Hand.mouse.release(tab)
  expect calls(tab) == "BPBSSP" and tab.is_disabled("Undo")
}

test "another tab's edit, or another panel, ends a drag's preview until the call is aimed anew" {
  tab = open_tab("/")
  Hand.mouse.carry(tab, "Row 60: Single", aim_at(tab, css("#lead-6")))
  expect tab.is_visible("Preview")
  if each(true, false) { enter(open_tab("/"), "Title", "Mine") } else { tab.tap("Pattern") }
  wait(1s)
  expect calls(tab) == "BPBSSP" and not tab.is_visible("Preview")
  Hand.mouse.move(tab, aim_at(tab, css("#lead-2")))
  expect calls(tab) == "BSBSPP" and tab.is_visible("Preview")
}

test "a finger drags a call, and an interrupted touch drops nothing" {
  tab = open_tab("/")
  Hand.finger.carry(tab, "Row 60: Single", aim_in(tab, "#lead-6", 60.0, 100.0))
  expect verdict(tab) == "Approved"
  tab.cancel_touch()
  expect calls(tab) == "BPBSSP"
  Hand.finger.carry(tab, "Row 60: Single", aim_in(tab, "#lead-6", 60.0, 100.0))
  Hand.finger.release(tab)
  expect calls(tab) == "BPBSPS"
}

test "a call that's held at the edge scrolls the timeline to later leads" {
  tab = open_tab("/")
  tab.type("Leads", "16")
  tab.press("enter")
  tab.hover("Row 12: Bob")  // This scrolls it back into view.
  Hand.mouse.carry(tab, "Row 12: Bob", aim_in(tab, "#lead-2", 42.0, 20.0))
  width = tab.bounding_box(css("#timeline")).width
  Hand.mouse.move(tab, aim_in(tab, "#timeline", width - 8.0, 150.0))
  wait(4s)
  Hand.mouse.release(tab)
  expect calls(tab) == "PPBSSPPPPPPPPPPB"
}

test "in a lead with two call points, a call goes to the nearer rule or button" {
  tab = open_tab("/")
  open_piece(tab, "New, in a method", "Stedman Triples")
  Hand.mouse.carry(tab, "New bob", aim_in(tab, "#lead-2", 42.0, 20.0))
  Hand.mouse.move(tab, aim_in(tab, "#lead-2 > svg", 20.0, 170.0))
  expect calls(tab).starts_with("PPPBPP")
  Hand.mouse.move(tab, aim_in(tab, "#lead-2 > svg", 140.0, 70.0))
  expect calls(tab).starts_with("PPBPPP")
  Hand.mouse.move(tab, aim_in(tab, "#spot-3-2", 10.0, 10.0))
  expect calls(tab).starts_with("PPPPPB")
}

// The points are change 2, changes 4 to 10 and change 12. In the long one, a bob alters only the
// last.
fn with_a_late_bob(letters: Str) -> BrowserTab {
  (plain, bob) = ("x16x16x16x16x16x12", "x14x16x16x16x14x14")
  single = "x1234x1234.12.1234.12.1234.12.1234x1234"
  from_link(made_up(6, plain, bob: bob, single: single, leads: 2, calls: letters))
}

test "a call that's held still stays on its spot, though its line is drawn further down" {
  tab = with_a_late_bob("PPPPPP")
  Hand.mouse.carry(tab, "New bob", aim_in(tab, "#lead-1", 42.0, 20.0))
  Hand.mouse.move(tab, aim_in(tab, "#lead-1 > svg", 20.0, 80.0))
  for _ in 0..10 {
    expect calls(tab) == "PBPPPP"
    wait(17ms)
  }

  Hand.mouse.release(tab)
  expect calls(tab) == "PBPPPP"
}

test "a call that's dropped on another's line, or where its point begins, replaces it" {
  tab = with_a_late_bob("PBPPPP")
  Hand.mouse.carry(tab, "New single", aim_in(tab, "#lead-1", 42.0, 20.0))
  Hand.mouse.move(tab, aim_in(tab, "#lead-1 > svg", 20.0, each(80.0, 200.0)))
  Hand.mouse.release(tab)
  expect calls(tab) == "PSPPPP"
}
