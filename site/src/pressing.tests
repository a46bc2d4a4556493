// A change that's altered by several presses, which may pass through what a call rings.
import test_tabs { BrowserTab, open_tab }
import ./helpers { calls, row }

with test_tabs

fn opened() -> BrowserTab {
  tab = open_tab("/")
  tab.click("Pattern")
  tab
}

// Presses between this place and the next.
fn press(tab: BrowserTab, place: Int, change: Int = 12) {
  tab.click("Change {change}: swap {place} and {place + 1}")
}

test "a plain change that's pressed through the bob's keeps the bob and its calls" {
  tab = opened()
  press(tab, 2)
  expect tab.is_visible("That left no place for 2 calls. Undo will put things back.")
  press(tab, 4)
  expect tab.value("Pairs of change 12") == "2-3 4-5"
  expect calls(tab) == "BPBSSP" and row(tab, 12) == "123564"
  tab.click("With a bob")
  expect tab.value("Pairs of change 12") == "2-3 5-6"
  tab.click("Plain lead")
  tab.click("Undo")
  expect tab.value("Pairs of change 12") == "2-3 5-6" and calls(tab) == "PPPSSP"
  tab.click("Undo")
  expect tab.is_visible("Plain Bob Minor") and calls(tab) == "BPBSSP" and tab.is_disabled("Undo")
}

test "a single that's pressed through the plain change keeps its calls" {
  tab = opened()
  tab.click("With a single")
  press(tab, 3)
  press(tab, 5)
  expect tab.value("Pairs of change 12") == "3-4"
  expect calls(tab) == "BPBSSP" and row(tab, 48) == "165342"
}
