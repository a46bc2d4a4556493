// The strip that shows the whole piece.
import test_tabs { css, open_tab, wait }
import ./helpers { row }

with test_tabs

test "the overview arches over each repeat, and over the whole piece once it's approved" {
  tab = open_tab("/")
  expected = List.filled_by(12, i => "M{24 + i} 36C{24 + i} -6 {60 + i} -6 {60 + i} 36")
  expect tab.attribute(css(".arches"), "d") == expected.join("")
  expect tab.count(css(".homecoming")) == 0
  tab.press_in("Row 60: Single", "right")
  expect tab.attribute(css(".arches"), "d") == "" and tab.count(css(".homecoming")) == 1
}

test "the overview traces the bell, and marks each call at its row" {
  tab = open_tab("/")
  path = tab.attribute(css(".followed"), "d") else ""
  expect path.starts_with("M0 104L1 91L2 79L3 66L4 54L5 42L6 42L7 54") and path.ends_with("L72 54")
  expect tab.texts(css(".marks i[style*='left: 50%']")) == ["B"]
  expect tab.texts(css(".marks i")).sorted() == ["B", "B", "S", "S"]
  tab.click("Trace bell 2")
  expect (tab.attribute(css(".followed"), "d") else "").starts_with("M0 54L1 42L2 42L3 54")
}

test "a click on the overview brings that part of a long piece into the timeline" {
  tab = open_tab("/")
  tab.click("Clear calls")
  tab.type("Leads", "600")
  tab.press("enter")
  expect tab.count(css(".lead")) == 16 and tab.count(css("#lead-301")) == 0
  tab.click(css(".overview svg"))
  wait(1s)
  expect tab.count(css("#lead-1")) == 0 and row(tab, 3601) == "214365"
  expect tab.bounding_box(css("#row-3600")).overlaps(tab.bounding_box(css("#timeline")))
}

test "the overview moves the playhead by the keys" {
  tab = open_tab("/")
  for (key, row) in [
    ("left", 0), ("right", 1), ("pagedown", 13), ("end", 72), ("right", 72), ("pageup", 60),
    ("home", 0),
  ] {
    tab.press_in("Playhead", key)
    expect tab.texts(css("#position")) == ["Row {row} of 72"]
  }
}
