// How the kinds of field differ: in what they take, in Escape, and in what a reload keeps.
import test_tabs { css, open_tab }
import ./helpers { calls, enter, outcome }

with test_tabs

test "a title is trimmed, and has 80 letters at most" {
  set_time_limit(120s)
  tab = open_tab("/")
  enter(tab, "Title", "   ")
  tab.click("Call sheet")
  expect tab.value("Title") == "" and tab.texts(css(".call-sheet h3")) == ["Untitled"]
  letters = "abcdefghijklmnopq".repeat(5)
  enter(tab, "Title", letters)
  expect tab.value("Title") == letters[..80] and tab.texts(css(".call-sheet h3")) == [letters[..80]]
}

test "Escape takes back a calling, but not a title or a length" {
  (field, typed, left) =
    each(("Calling", "3H", "W B sB sT /6"), ("Title", "Mine", "Mine"), ("Leads", "12", "12"))

  tab = open_tab("/")
  tab.type(field, typed)
  tab.press("escape")
  expect tab.value(field) == left and outcome(tab) == "Not approved: 72 changes in 6 leads"
}

test "a reload drops a calling or a length that wasn't entered" {
  (field, typed) = each(("Calling", "3H"), ("Leads", "12"))
  tab = open_tab("/")
  tab.type(field, typed)
  tab.reload()
  expect tab.value("Calling") == "W B sB sT /6" and calls(tab) == "BPBSSP"
}
