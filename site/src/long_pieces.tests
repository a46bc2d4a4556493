// Pieces of a peal's length and more.
import codec
import json
import test_tabs { BrowserTab, becomes_true, css, open_tab, wait }
import ./helpers { enter, from_save, open_piece, saved_piece, verdict }
import ./rules/library { called, plain_courses }
import ./rules/saved_form { SavedForm }
import ./rules/sketches { letters_of }

with test_tabs

test "a piece of a peal's length can be edited at its far end" {
  set_time_limit(120s)
  tab = open_tab("/")
  open_piece(tab, "New, in a method", "Yorkshire Surprise Major")
  enter(tab, "Leads", "161")
  wait(1s)
  expect tab.texts(css("#length, #truth, #home"))
    == ["5,152 changes in 161 leads", "4,928 rows repeat", "Comes home"]
  tab.click("Row 5152: no call")
  expect tab.texts(css("#home")) == ["Doesn't come home"]
  tab.click("Row 5152: Bob")
  tab.click("Row 5152: Single")
}

test "a long piece's calls are all printed" {
  set_time_limit(120s)
  tab = from_save(called("Plain Bob Minor", "B".repeat(300)))
  tab.set_printing(true)
  expect tab.texts(css("tbody td:first-child")) == List.filled_by(300, i => "{i + 1}")
}

test "a wider window draws more of the leads" {
  tab = open_tab("/")
  open_piece(tab, "Examples", "Every row of Cambridge Minor")
  expect tab.count(css(".lead")) == 16
  tab.resize(3000, 900)
  expect tab.count(css(".lead")) == 28
}

fn expect_peal_overrun(tab: BrowserTab) {
  expect tab.texts(css("#length, #first-repeat"))
    == ["5,600 changes in 700 leads", "Row 5040 is row 0 again"]
  expect becomes_true(60s, () => tab.count(css(".ending")) > 0)
  expect tab.texts(css(".ending .length"))[0] == "5,040 changes"
}

test "a peal of Little Bob opens from a link, and can be taken on to 700 leads and no further" {
  set_time_limit(120s)
  course = plain_courses.first_where(it => it.title == "Little Bob Maximus") else panic("it's gone")
  part = "P".repeat(10) + "B" + "P".repeat(9) + "S"
  peal = SavedForm { ..course, leads: 630, calls: part.repeat(30) }
  tab = open_tab("/#piece={codec.base64(json.encode(peal))}")
  expect tab.texts(css("#length")) == ["5,040 changes in 630 leads"] and verdict(tab) == "Approved"
  enter(tab, "Leads", "700")
  expect_peal_overrun(tab)
  tab.reload()
  expect_peal_overrun(tab)
  enter(tab, "Leads", "701")
  expect tab.is_visible("Leads has to be a number from 1 to 700.") and tab.value("Leads") == "700"
  expect tab.is_disabled("Add a lead")
}

const peal_calling = "5(H s9 9 sV V sB B sT F s8 8 sH)"

// All six columns are within the sheet, and the widest things in them are within their cells.
fn expect_sheet_to_fit(tab: BrowserTab) {
  (sheet, line) = (tab.bounding_box(css(".call-sheet")), "tbody tr:last-child")
  expect not tab.overflows_horizontally(css("html"))
  expect not tab.overflows_horizontally(css(".side-panel"))
  for column in 1..=6 {
    cell = tab.bounding_box(css("{line} td:nth-child({column})"))
    expect sheet.x - 0.5 <= cell.x and cell.x + cell.width <= sheet.x + sheet.width + 0.5
    expect not tab.overflows_horizontally(css("{line} td:nth-child({column})"))
    expect not tab.overflows_horizontally(css("thead th:nth-child({column})"))
  }
}

test "a peal of Little Bob can be typed, and all of its calling and its sheet can be read" {
  set_time_limit(120s)
  tab = open_tab("/")
  tab.resize(1400, 900)
  open_piece(tab, "New, in a method", "Little Bob Maximus")
  enter(tab, "Calling", peal_calling)
  expect letters_of(saved_piece(tab)) == ("P".repeat(10) + "B" + "P".repeat(9) + "S").repeat(30)
  if each(false, true) { tab.reload() }
  tab.click("Call sheet")
  expect tab.texts(css("#length")) == ["5,040 changes in 630 leads"] and verdict(tab) == "Approved"
  expect tab.value("Calling") == peal_calling and not tab.overflows_horizontally("Calling")
  expect tab.texts(css("#calling b")) == [peal_calling]
  expect_sheet_to_fit(tab)
}

test "the sheet's widest lines fit a small phone, a laptop, and paper from A5 up" {
  set_time_limit(240s)
  tab = open_tab("/")
  (method, calling) = each(
    ("Little Bob Maximus", "sW:60"),
    ("Yorkshire Surprise Major", "sW:100"),
    ("Stedman Doubles", "sH:280"),
  )
  open_piece(tab, "New, in a method", method)
  tab.click("Call sheet")
  enter(tab, "Calling", calling)
  for (width, is_printing) in [(320, false), (1000, false), (480, true), (680, true)] {
    tab.resize(width, 800)
    tab.set_printing(is_printing)
    expect_sheet_to_fit(tab)
  }
}

test "a long calling is shown in full, and wraps" {
  set_time_limit(120s)
  tab = open_tab("/")
  one_line = tab.bounding_box("Calling").height
  tab.click("Trace bell 1")
  enter(tab, "Calling", "s1 299(1) /400")
  expect tab.value("Calling") == "s1 299(1) /400"
  enter(tab, "Calling", "s1 150(1 s1) /400")
  expect tab.value("Calling") == "s1{" 1 s1".repeat(150)} /400"
  expect tab.bounding_box("Calling").height > 3.0 * one_line
  expect not tab.overflows_horizontally("Calling")
}
