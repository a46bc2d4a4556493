// The Pattern panel: its swaps, pairs, place notation and bells.
import test_tabs { BrowserTab, css, open_tab, role, wait }
import ./helpers { calls, enter, in_pattern_panel, outcome, row }

with test_tabs

test "pressing between two places swaps them, and releases their other partners" {
  tab = in_pattern_panel()
  expect tab.is_visible("Plain Bob Minor") and tab.value("Pairs of change 2") == "2-3 4-5"
  tab.click("Change 1: swap 2 and 3")
  expect tab.value("Pairs of change 1") == "2-3 5-6" and row(tab, 1) == "132465"
  expect tab.value("Place notation") == "14.16x16x16x16x16x12" and calls(tab) == "BPBSSP"
  expect tab.is_visible("Your own pattern")
  lines = [1, 2, 3].map(
    place => tab.attribute(css("li:first-child .swaps path:nth-of-type({place})"), "d") else ""
  )
  expect lines == ["M1 0C1 1 1 1 1 2", "M3 0C3 1 5 1 5 2", "M5 0C5 1 3 1 3 2"]
  tab.click("Undo")
  expect row(tab, 1) == "214365" and tab.value("Pairs of change 1") == "1-2 3-4 5-6"
}

test "typed pairs are rung, unless they'd break the rules" {
  tab = in_pattern_panel()
  enter(tab, "Pairs of change 1", "1-3")
  expect tab.texts(css("small[role=alert]"))
    == ["A bell moves one place at most, so 1 and 3 can't swap."]
  expect row(tab, 1) == "214365" and tab.value("Pairs of change 1") == "1-3"
  tab.press("escape")
  expect tab.value("Pairs of change 1") == "1-2 3-4 5-6"
    and tab.count(css("small[role=alert]")) == 0
  enter(tab, "Pairs of change 1", "4-3")
  expect row(tab, 1) == "124356" and tab.value("Pairs of change 1") == "3-4"
}

test "a half-typed mistake doesn't follow the person to another version of the lead" {
  tab = in_pattern_panel()
  enter(tab, "Pairs of change 1", "1-")
  tab.click("With a bob")
  expect tab.value("Pairs of change 1") == "1-2 3-4 5-6"
}

test "giving the bob another change allows it at a new point, where a single still can't go" {
  tab = in_pattern_panel()
  tab.click("With a bob")
  expect tab.value("Pairs of change 12") == "2-3 5-6" and tab.texts(css(".altered .step")) == ["12"]
  enter(tab, "Pairs of change 6", "1-2 4-5")
  expect calls(tab) == "PBPPPBPSPSPP"
  tab.drag("New bob", "Row 18: no call")
  tab.drag("New single", "Row 6: no call")
  expect calls(tab) == "PSBPPBPSPSPP"
}

test "an edit that leaves no place for calls says so" {
  tab = in_pattern_panel()
  tab.click("Remove change 12")
  expect tab.is_visible("That left no place for 4 calls. Undo will put things back.")
  expect tab.texts(css("#tray-hint")) == ["This pattern has no calls yet."]
  tab.click("Add a change")
  expect tab.value("Place notation") == "x16x16x16x16x16x16"
}

test "place notation replaces the lead" {
  tab = in_pattern_panel()
  enter(tab, "Place notation", "x17")
  expect tab.is_visible("“7” isn't a place on 6 bells.")
  enter(tab, "Place notation", "x36x14x12x36x14x56,12")
  expect tab.is_visible("Cambridge Surprise Minor") and calls(tab) == "BPBSSP"
  expect tab.texts(css("#length")) == ["144 changes in 6 leads"]
}

test "place notation can have 64 changes, and no more" {
  set_time_limit(120s)
  tab = in_pattern_panel()
  enter(tab, "Place notation", "x16".repeat(33))
  expect tab.texts(css("small[role=alert]")) == ["A lead has 64 changes at most."]
  expect tab.value("Place notation") == "x16".repeat(33)
  expect tab.value("Calling") == "W B sB sT /6" and tab.is_disabled("Undo")
  enter(tab, "Place notation", "x16".repeat(32))
  expect tab.value("Calling") == "I W sH sT /6" and tab.is_disabled("Add a change")
  expect tab.texts(css("#length")) == ["384 changes in 6 leads"]
}

test "a new pattern of one's own is plain hunt, which has no calls yet" {
  tab = open_tab("/")
  tab.click("Pieces")
  tab.click("New, in my own pattern")
  expect tab.value("Title") == "My own pattern" and outcome(tab) == "Approved: 12 changes in 1 lead"
  expect tab.value("Calling") == "" and tab.count(css("#tray .token")) == 0
  expect tab.texts(css("#tray-hint")) == ["This pattern has no calls yet."]
  enter(tab, "Calling", "H")
  expect tab.texts(css(".calling [role=alert]")) == ["Call 1 doesn't come up within 700 leads."]
}

test "the number of bells can change while they're ringing" {
  tab = in_pattern_panel()
  tab.click("Trace bell 6")
  tab.click("Play")
  wait(600ms)
  tab.type("Bells", "4 bells")
  wait(2s)
  expect row(tab, 1) == "2143" and tab.texts(css("#place")) == ["Bell 4 in place 3"]
}

// The pairs of one change, as it's rung plain, with a bob and with a single.
fn versions_of(tab: BrowserTab, change: Int) -> List<Text> {
  var found = List<Text>()
  for version in ["Plain lead", "With a bob", "With a single"] {
    tab.click(version)
    found.push(tab.value("Pairs of change {change}"))
  }

  tab.click("Plain lead")
  found
}

test "Plain Bob Minor's calls are those of Plain Bob Major once there are eight bells" {
  tab = in_pattern_panel()
  tab.type("Bells", "8 bells")
  expect tab.value("Place notation") == "x18x18x18x18x18x12"
  expect versions_of(tab, 12) == ["3-4 5-6 7-8", "2-3 5-6 7-8", "5-6 7-8"]
  enter(tab, "Place notation", "x18x18x18x18,12")
  expect tab.is_visible("Plain Bob Major") and calls(tab) == "BPBSSP"
  expect row(tab, 16) == "12357486" and row(tab, 96) == "17532486"
}

test "bells that are added one by one give the same lead, and can be taken away again" {
  tab = in_pattern_panel()
  tab.type("Bells", "7 bells")
  expect versions_of(tab, 12)[1] == "2-3 5-6" and tab.value("Pairs of change 2") == "2-3 4-5 6-7"
  tab.type("Bells", "8 bells")
  expect tab.value("Place notation") == "x18x18x18x18x18x12"
  expect versions_of(tab, 12) == ["3-4 5-6 7-8", "2-3 5-6 7-8", "5-6 7-8"]
  tab.type("Bells", "6 bells")
  expect tab.is_visible("Plain Bob Minor") and calls(tab) == "BPBSSP" and row(tab, 72) == "164352"
}

test "a call's line is just above the first row that it alters, which may be late in its point" {
  tab = in_pattern_panel()
  tab.click("With a single")
  enter(tab, "Pairs of change 11", "1-2 5-6")
  for (lead, row_below) in [(1, 12), (4, 47), (2, 23)] {
    top = tab.attribute(css("#rule-{lead}-1"), "y1") else ""
    expect tab.attribute(css("#row-{row_below}"), "transform") == "translate(0 {top})"
  }
}
