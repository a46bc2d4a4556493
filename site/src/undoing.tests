// Undo and Redo by the keys, with the focus in a field.
import test_tabs { css, open_tab }
import ./helpers { enter, leads_with, open_piece, outcome }

with test_tabs

test "Ctrl+Z after entering a length gives back the calls too" {
  tab = open_tab("/")
  open_piece(tab, "Examples", "Every row of Cambridge Minor")
  enter(tab, "Leads", "3")
  tab.press("ctrl+z")
  expect tab.value("Calling") == "3(W H W)" and outcome(tab) == "Approved: 720 changes in 30 leads"
  tab.click(css("h1"))
  expect tab.value("Calling") == "3(W H W)" and outcome(tab) == "Approved: 720 changes in 30 leads"
  tab.press_in("Leads", "ctrl+shift+z")
  expect tab.value("Calling") == "W" and tab.value("Leads") == "3"
}

test "the keys undo and redo a calling that the page has rewritten, unless another is half typed" {
  tab = open_tab("/")
  enter(tab, "Calling", "H H H")
  expect tab.value("Calling") == "3H"
  tab.press("ctrl+z")
  expect tab.value("Calling") == "W B sB sT /6"
  tab.press("ctrl+shift+z")
  expect tab.value("Calling") == "3H"
  tab.type("Calling", "W")
  tab.press("ctrl+z")
  expect tab.value("Leads") == "15" and leads_with(tab, :bob) == [5, 10, 15]
}

test "Ctrl+Z after entering place notation gives back the calls that it dropped" {
  tab = open_tab("/")
  tab.click("Pattern")
  enter(tab, "Place notation", "x16x16x16x16x16x14")
  expect leads_with(tab, :bob) == []
  tab.press("ctrl+z")
  for _ in 0..2 {
    expect tab.value("Place notation") == "x16x16x16x16x16x12"
    expect tab.value("Calling") == "W B sB sT /6"
    tab.click(css("h1"))
  }
}
