// The keys that work all over the page, and the guide that lists them.
import test_tabs { open_tab, role }
import ./helpers { Hand, aim_in, calls }

with test_tabs

test "the shortcuts undo, redo, loop and play" {
  tab = open_tab("/")
  tab.click("Row 24: no call")
  tab.press("ctrl+z")
  expect calls(tab) == "BPBSSP"
  tab.press("ctrl+shift+z")
  expect calls(tab) == "BBBSSP"
  tab.press("l")
  tab.press("p")
  expect tab.is_visible("Pause") and tab.value("Last row") == "12"
}

test "typing a title doesn't set off the shortcuts" {
  tab = open_tab("/")
  tab.type("Title", "plain?")
  expect tab.is_visible("Play") and tab.count(role(:dialog)) == 0
}

test "typing a calling doesn't set off the shortcuts" {
  tab = open_tab("/")
  tab.press_in("Calling", "p")
  expect tab.is_visible("Play")
}

test "Undo waits until a drag is over" {
  tab = open_tab("/")
  tab.click("Add a lead")
  Hand.mouse.carry(tab, "Row 60: Single", aim_in(tab, "#lead-6", 40.0, 100.0))
  tab.press("ctrl+z")
  Hand.mouse.release(tab)
  expect calls(tab) == "BPBSPSP"
}

test "the guide opens and closes" {
  tab = open_tab("/")
  tab.click("Read the guide")
  expect tab.is_visible("How it works")
  expect tab.is_visible(
    "Some methods name their positions differently, so numbers are the safe way."
  )
  tab.click("Close")
  expect not tab.is_visible("How it works")
  tab.press("?")
  expect tab.is_visible("How it works")
}
