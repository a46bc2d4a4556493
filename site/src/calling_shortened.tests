// A word that comes several times running is written once, in the field and on the call sheet.
import test_tabs { BrowserTab, css, open_tab, wait }
import ./helpers { calls, enter, in_method, leads_with, outcome }

with test_tabs

fn expect_shown(tab: BrowserTab, calling: Str) {
  expect tab.value("Calling") == calling and tab.texts(css("#calling b")) == [calling]
}

// The table's headings and words, from top to bottom.
fn table_of(tab: BrowserTab) -> Text { tab.texts(css(".part, tbody td:nth-child(3)")).join(" ") }

test "a peal is shown as it's published, and its table still has a line for each call" {
  set_time_limit(120s)
  tab = in_method("Yorkshire Surprise Major")
  tab.click("Call sheet")
  enter(tab, "Calling", "5(M M W W H H H)")
  expect outcome(tab) == "Approved: 5,600 changes in 175 leads"
  expect_shown(tab, "5(2M 2W 3H)")
  expect table_of(tab) == List.filled_by(5, part => "Part {part + 1} M M W W H H H").join(" ")
}

test "runs follow the traced bell, and an edit that breaks up the parts" {
  set_time_limit(120s)
  tab = in_method("Plain Bob Major")
  tab.click("Call sheet")
  enter(tab, "Calling", "W H H H W H H H W H H H")
  expect_shown(tab, "3(W 3H)")
  tab.click("Trace bell 7")
  expect_shown(tab, "3(V 3W)")
  tab.click("Trace bell 8")
  tab.press_in("Playhead", "end")
  wait(1s)
  tab.press_in("Row 1008: Bob", "delete")
  expect_shown(tab, "W 3H W 3H W 2H /63")
}

test "three Homes and nothing else are 3H, and still three parts" {
  tab = in_method("Kent Treble Bob Minor")
  tab.click("Call sheet")
  enter(tab, "Calling", "H H H")
  expect_shown(tab, "3H")
  expect table_of(tab) == "Part 1 H Part 2 H Part 3 H"
  tab.click("Row 72: Bob")
  expect_shown(tab, "2H sH")
  expect table_of(tab) == "H H sH"
}

test "a run doesn't reach into the next part, and a longer stretch stays written out" {
  tab = open_tab("/")
  tab.click("Call sheet")
  enter(tab, "Calling", "3(W H W)")
  expect_shown(tab, "3(W H W)")
  enter(tab, "Calling", "2(3(W H W) sH)")
  expect_shown(tab, "2(W H 2W H 2W H W sH)")
  expect outcome(tab) == "Approved: 720 changes in 60 leads"
}

test "words have to match in full" {
  tab = open_tab("/")
  tab.click("Call sheet")
  enter(tab, "Calling", "H H sH sH H:2 H:2 H")
  expect_shown(tab, "2H 2sH 2H:2 H")
  expect tab.value("Leads") == "45" and leads_with(tab, :single) == [15, 20]
  expect leads_with(tab, :bob) == [5, 10, 30, 40, 45]
  expect table_of(tab) == "H H sH sH H:2 H:2 H"
}

test "a run can have a length after it, or be of singles, or fill the longest piece" {
  set_time_limit(120s)
  tab = open_tab("/")
  tab.click("Call sheet")
  expect_shown(tab, "W B sB sT /6")
  for (typed, shown) in [("H H /12", "2H /12"), ("sB sB", "2sB"), ("140H", "140H")] {
    enter(tab, "Calling", typed)
    expect_shown(tab, shown)
  }
}

test "a run at a numbered place is shown as it has to be typed" {
  tab = open_tab("/")
  tab.click("Call sheet")
  tab.click("Trace bell 1")
  for typed in ["1 1 1 s1 s1 /6", "3(1) 2s1 /6", "1 1 1 s1 s1 /6"] {
    enter(tab, "Calling", typed)
    expect_shown(tab, "3(1) 2s1 /6")
    expect calls(tab) == "BBBSSP"
  }

  // All three are the same piece, so there's only one step to undo.
  tab.click("Undo")
  expect_shown(tab, "1 1:2 2s1 /6")
  expect tab.is_disabled("Undo")
}
