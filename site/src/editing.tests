// Changing the calls and the length without a drag, and the buttons for Undo and Redo.
import test_tabs { css, open_tab }
import ./helpers { calls, row, verdict }

with test_tabs

test "clicking a call point cycles its call, and reshuffles only the rows after it" {
  tab = open_tab("/")
  expect calls(tab) == "BPBSSP" and row(tab, 24) == "136245"
  tab.click("Row 24: no call")
  expect calls(tab) == "BBBSSP"
  expect row(tab, 23) == "132654" and row(tab, 24) == "123645" and row(tab, 36) == "123456"
  tab.click("Row 24: Bob")
  expect calls(tab) == "BSBSSP" and row(tab, 24) == "132645"
  tab.click("Row 24: Single")
  expect calls(tab) == "BPBSSP"
}

test "the arrow keys move a call, and the focus goes with it" {
  tab = open_tab("/")
  tab.press_in("Row 60: Single", "right")
  expect calls(tab) == "BPBSPS" and tab.is_focused("Row 72: Single")
  expect verdict(tab) == "Approved" and tab.count(css(".repeated")) == 0
  expect tab.texts(css("#truth, #home")) == ["No row repeats", "Comes home"]
  expect tab.texts(css(".home .bells")) == ["123456"]
  tab.press("right")
  expect calls(tab) == "BPBSPS"
  tab.press("left")
  tab.press("delete")
  expect calls(tab) == "BPBSPP"
}

test "Backspace removes a call, as Delete does" {
  tab = open_tab("/")
  tab.press_in("Row 12: Bob", "backspace")
  expect tab.value("Calling") == "B sB sT /6"
}

test "leads can be added, removed and typed" {
  tab = open_tab("/")
  tab.click("Add a lead")
  expect calls(tab) == "BPBSSPP" and tab.value("Leads") == "7"
  tab.type("Leads", "2")
  tab.press("enter")
  expect tab.texts(css("#length")) == ["24 changes in 2 leads"]
  tab.click("Remove the last lead")
  expect calls(tab) == "B" and tab.is_disabled("Remove the last lead")
}

test "a length that can't be is refused" {
  tab = open_tab("/")
  for wrong in ["0", "701", "many", ""] {
    tab.type("Leads", wrong)
    tab.press("enter")
    expect tab.value("Leads") == "6" and calls(tab) == "BPBSSP"
  }

  expect tab.is_visible("Leads has to be a number from 1 to 700.")
}

test "each edit can be undone and redone" {
  tab = open_tab("/")
  expect tab.is_disabled("Undo")
  tab.click("Remove the last lead")
  tab.click("Clear calls")
  expect calls(tab) == "PPPPP" and verdict(tab) == "Approved"
  tab.click("Undo")
  expect calls(tab) == "BPBSS"
  tab.click("Undo")
  expect calls(tab) == "BPBSSP" and tab.value("Leads") == "6" and tab.is_disabled("Undo")
  tab.click("Redo")
  expect calls(tab) == "BPBSS"
}
