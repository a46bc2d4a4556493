// The Check panel: the repeats, the endings and their previews.
import test_tabs { css, open_tab, wait }
import ./helpers {
  Aim, Hand, aim_at, calls, ending, enter, in_window, verdict, with_endings_listed,
}

with test_tabs

test "an ending is shown while it's pointed at, and taken when it's pressed" {
  tab = with_endings_listed()
  expect tab.texts(ending(1, part: ":is(.lead-in, .length, .calls)"))
    == ["After lead 4, ring", "72 changes", "Plain", "Single sH"]
  tab.hover(ending(1))
  expect calls(tab) == "BPBSPS" and verdict(tab) == "Approved"
  tab.hover(css("h1"))
  expect calls(tab) == "BPBSSP" and tab.is_disabled("Undo")
  tab.click(ending(1))
  expect calls(tab) == "BPBSPS" and tab.is_visible("Ready to ring")
  tab.click("Undo")
  expect calls(tab) == "BPBSSP" and verdict(tab) == "Not approved"
}

test "an ending's positions are the traced bell's, and the timeline previews them" {
  tab = with_endings_listed()
  tab.click("Trace bell 2")
  expect tab.texts(ending(1, part: ".calls")) == ["Plain", "Single sB"]
  tab.hover(ending(1))
  expect tab.texts(css(".spot .position")) == ["I", "H", "sW", "sB"]
}

test "the endings follow the piece, and those of an earlier version aren't offered" {
  tab = with_endings_listed()
  tab.hover(ending(1))
  tab.press_in("Row 24: no call", "enter")
  expect calls(tab) == "BBBSSP" and tab.count(css(".ending")) == 0
  wait(1s)
  expect tab.texts(css(".lead-in, .length")) == ["Stop when it comes home in lead 3", "36 changes"]
  tab.click(ending(1))
  expect calls(tab) == "BBB" and verdict(tab) == "Approved"
}

test "undoing an ending with the mouse still shows the false piece, until the mouse moves" {
  tab = in_window(1400, 900)
  aim = aim_at(tab, ending(1))
  Hand.mouse.press(tab, aim)
  Hand.mouse.release(tab)
  tab.press("ctrl+z")
  wait(1s)
  expect tab.count(css(".ending")) == 4 and tab.value("Calling") == "W B sB sT /6"
  expect verdict(tab) == "Not approved" and not tab.is_visible("Preview")
  Hand.mouse.move(tab, Aim { ..aim, x: aim.x + 2.0 })
  expect verdict(tab) == "Approved" and tab.is_visible("Preview")
}

// Ways for the piece to change, or an ending to come under the pointer, with the mouse still.
type Happening = call | length | calling | title | undo | redo | other_tab | panel | scroll

test "whatever happens under a pointer that's still, the verdict is the piece's own" {
  set_time_limit(5m)
  tab = in_window(1400, 600)
  for _ in 0..2 { tab.click("Add a lead") }
  tab.click("Undo")
  wait(1s)
  aim = aim_at(tab, ending(2))
  Hand.mouse.move(tab, aim)
  expect tab.is_visible("Preview")
  match each(Happening.all) {
    :call => tab.press_in("Row 72: no call", "enter")
    :length => enter(tab, "Leads", "12")
    :calling => enter(tab, "Calling", "W B sB sT /9")
    :title => enter(tab, "Title", "Mine")
    :undo => tab.press("ctrl+z")
    :redo => tab.press("ctrl+shift+z")
    :other_tab => enter(open_tab("/"), "Leads", "12")
    :panel => for key in ["right", "left"] { tab.press_in(css("[aria-selected=true]"), key) }
    :scroll => tab.focus("Read the guide")
  }

  wait(1s)
  expect tab.count(css(".ending:hover")) == 1
  expect verdict(tab) == "Not approved" and not tab.is_visible("Preview")

  // A browser may report a move that goes nowhere.
  Hand.mouse.move(tab, aim)
  expect verdict(tab) == "Not approved"
  Hand.mouse.move(tab, Aim { ..aim, x: aim.x + 1.0 })
  expect verdict(tab) == "Approved" and tab.is_visible("Preview")
}

test "the repeats are listed in stretches, which lead to their rows" {
  tab = with_endings_listed()
  expect tab.texts(css("[aria-label='Repeated rows'] li")) == ["Rows 60–71 repeat rows 24–35"]
  tab.click("rows 24–35")
  expect tab.texts(css(".current .count")) == ["24"]
}

test "forty stretches are listed at most, with a note only if there are more" {
  set_time_limit(120s)
  tab = open_tab("/")
  forty = List.filled_by(40, i => "Rows {60 * i + 60}–{60 * i + 119} repeat rows 0–59")
  for (calling, notes) in [
    ("/205", List<Text>()),
    ("/206", ["The timeline shows the later ones, which aren't listed here."]),
  ] {
    enter(tab, "Calling", calling)
    expect tab.texts(css("[aria-label='Repeated rows'] li")) == forty
    expect tab.texts(css("[aria-label='Repeated rows'] p")) == notes
  }
}

test "a pattern that doubles back is said to, and gets no ending" {
  tab = with_endings_listed()
  tab.click("Clear calls")
  enter(tab, "Leads", "1")
  tab.click("Pattern")
  enter(tab, "Place notation", "x16xx16")
  tab.click("Check")
  wait(1s)
  expect tab.texts(css("[aria-label='Repeated rows'] li")) == ["Rows 4–5 repeat rows 1–2, backward"]
  expect tab.is_visible("No short ending was found. Try changing an earlier call, or the pattern.")
}
