import json
import test_tabs { css, open_blank_tab, open_tab, wait }
import ./helpers { enter, open_piece }
import ./rules/library { called }
import ./rules/shelf { Shelf }

with test_tabs

test "a piece of a peal's length can be edited at its far end" {
  set_time_limit(120s)
  tab = open_tab("/")
  open_piece(tab, "New, in a method", "Yorkshire Surprise Major")
  enter(tab, "Leads", "161")
  wait(1s)
  expect tab.texts(css("#length, #truth, #home"))
    == ["5,152 changes in 161 leads", "4,928 rows repeat", "Comes home"]
  tab.click("Row 5152: no call")
  expect tab.texts(css("#home")) == ["Doesn't come home"]
  tab.click("Row 5152: Bob")
  tab.click("Row 5152: Single")
}

test "a long piece's calls are all printed" {
  set_time_limit(120s)
  tab = open_blank_tab()
  tab.store(:local, "pieces", json.encode(Shelf {
    open: called("Plain Bob Minor", "B".repeat(300)),
  }))

  tab.visit("/")
  tab.set_printing(true)
  expect tab.texts(css("tbody td:first-child")) == List.filled_by(300, i => "{i + 1}")
}

test "a wider window draws more of the leads" {
  tab = open_tab("/")
  open_piece(tab, "Examples", "Every row of Cambridge Minor")
  expect tab.count(css(".lead")) == 16
  tab.resize(3000, 900)
  expect tab.count(css(".lead")) == 28
}
