// Undo and Redo by the keys, with the focus in a field.
import test_tabs { BrowserTab, css, open_tab }
import ./helpers { Hand, aim_at, enter, leads_with, open_piece, outcome, stored_text }

with test_tabs

test "Ctrl+Z after entering a length gives back the calls too" {
  tab = open_tab("/")
  open_piece(tab, "Examples", "Every row of Cambridge Minor")
  enter(tab, "Leads", "3")
  tab.press("ctrl+z")
  expect tab.value("Calling") == "3(W H W)" and outcome(tab) == "Approved: 720 changes in 30 leads"
  tab.click(css("h1"))
  expect tab.value("Calling") == "3(W H W)" and outcome(tab) == "Approved: 720 changes in 30 leads"
  tab.press_in("Leads", "ctrl+shift+z")
  expect tab.value("Calling") == "W" and tab.value("Leads") == "3"
}

test "the keys undo and redo a calling that the page has rewritten, unless another is half typed" {
  tab = open_tab("/")
  enter(tab, "Calling", "H H H")
  expect tab.value("Calling") == "3H"
  tab.press("ctrl+z")
  expect tab.value("Calling") == "W B sB sT /6"
  tab.press("ctrl+shift+z")
  expect tab.value("Calling") == "3H"
  tab.type("Calling", "W")
  tab.press("ctrl+z")
  expect tab.value("Leads") == "15" and leads_with(tab, :bob) == [5, 10, 15]
}

test "Ctrl+Z after entering place notation gives back the calls that it dropped" {
  tab = open_tab("/")
  tab.click("Pattern")
  enter(tab, "Place notation", "x16x16x16x16x16x14")
  expect leads_with(tab, :bob) == []
  tab.press("ctrl+z")
  for _ in 0..2 {
    expect tab.value("Place notation") == "x16x16x16x16x16x12"
    expect tab.value("Calling") == "W B sB sT /6"
    tab.click(css("h1"))
  }
}

// Each kind of text field, with something new to put in it.
table Field | label: Str          | text: Str {
  title     | "Title"             | "Mine"
  leads     | "Leads"             | "3"
  calling   | "Calling"           | "h h"
  pairs     | "Pairs of change 1" | "3-4"
  notation  | "Place notation"    | "x16x16x14"
  first_row | "First row"         | "2"
  last_row  | "Last row"          | "9"
}

// It shows every field, and has a step to undo and a step to redo.
fn with_history(browser: Str) -> BrowserTab {
  tab = open_tab("/", browser)
  for target in ["Pattern", "Loop", "Row 24: no call", "Add a lead", "Undo"] { tab.click(target) }

  tab
}

fn state_of(tab: BrowserTab) -> (Text?, List<Text>) {
  (stored_text(tab), Field.all.map(field => tab.value(field.label)))
}

type Before = nothing | entered | retyped | taken_back

test "in any field with nothing half typed, the keys do just what the buttons do" {
  set_time_limit(10m)
  (field, before) = (each(Field.all), each(Before.all))
  (keyed, clicked) = (with_history("one"), with_history("other"))
  keyed.focus(field.label)
  match before {
    :nothing => {}
    :entered => for tab in [keyed, clicked] { enter(tab, field.label, field.text) }
    :retyped => keyed.type(field.label, keyed.value(field.label))
    :taken_back => {
      keyed.type(field.label, "7")
      keyed.press("ctrl+z")
    }
  }

  for button in ["Redo", "Undo", "Undo", "Undo", "Redo"] {
    keyed.press(if button == "Undo" { "ctrl+z" } else { "ctrl+shift+z" })
    if clicked.is_enabled(button) { clicked.click(button) }
    expect state_of(keyed) == state_of(clicked)
  }

  keyed.click(css("h1"))
  expect state_of(keyed) == state_of(clicked)
}

test "in any field with something half typed, the keys change that text and nothing else" {
  set_time_limit(10m)
  (field, tab) = (each(Field.all), with_history("one"))
  before = state_of(tab)
  tab.type(field.label, "7")
  tab.press("ctrl+shift+z")
  expect stored_text(tab) == before.0 and tab.value(field.label) == "7"
  tab.press("ctrl+z")
  expect state_of(tab) == before
  tab.click(css("h1"))
  expect state_of(tab) == before
}

test "typing that's taken back can be put back, and isn't entered by leaving" {
  tab = open_tab("/")
  open_piece(tab, "New, in a method", "Stedman Doubles")
  enter(tab, "Calling", "sF sH")
  tab.click("Row 42: no call")
  tab.type("Calling", "W")
  tab.press("ctrl+z")
  tab.press("ctrl+shift+z")
  expect tab.value("Calling") == "W"
  tab.press("ctrl+z")
  tab.click(css("h1"))

  // Entering the calling again would drop its faded call.
  expect tab.texts(css(".unrung[data-call]")) == ["Single"]
}

test "a refusal goes when its text is taken back" {
  tab = open_tab("/")
  enter(tab, "Calling", "7")
  expect tab.count(css(".calling [role=alert]")) == 1
  tab.press("ctrl+z")
  expect tab.value("Calling") == "W B sB sT /6" and tab.count(css(".calling [role=alert]")) == 0
}

test "the browser's own Undo doesn't put old text in a field that has been left" {
  tab = open_tab("/")
  enter(tab, "Leads", "3")
  Hand.mouse.carry(tab, "New bob", aim_at(tab, css(".overview")))
  tab.press("ctrl+z")
  Hand.mouse.release(tab)
  expect tab.value("Leads") == "3"
}
