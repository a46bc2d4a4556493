import test_tabs { css, open_tab, wait }
import ./helpers { enter, open_piece }

with test_tabs

test "the sheet lists each call, when to say it and what it brings up" {
  tab = open_tab("/")
  tab.click("Call sheet")
  expect tab.texts(css("#summary")) == ["Plain Bob Minor, on 6 bells. 72 changes."]
  expect tab.texts(css("#standing")) == ["Not approved: 12 rows repeat, and it doesn't come home."]
  expect tab.count(css("#finish")) == 0
  tab.press_in("Row 60: Single", "right")
  tab.click("Trace bell 2")
  expect tab.texts(css("tbody tr")) == [
    "1 Bob 10 315264 123564 2",
    "3 Bob 34 614352 136452 6",
    "4 Single 46 615324 163524 5",
    "6 Single 70 214356 123456 2",
  ]
  expect tab.texts(css("#standing")) == ["Approved: it comes home, and no row repeats."]
  expect tab.texts(css("#finish")) == ["Call “That's all” as the bells come home, at row 72."]
  expect tab.texts(css("dd")) == ["x16x16x16x16x16x12", "14 at change 12", "1234 at change 12"]
}

test "a sheet isn't approved if either condition fails alone" {
  tab = open_tab("/")
  tab.click("Clear calls")
  tab.click("Call sheet")
  enter(tab, "Leads", "4")
  expect tab.texts(css("#standing, .verdict h2"))
    == ["Not approved", "Not approved: it doesn't come home."]
  enter(tab, "Leads", "10")
  expect tab.texts(css("#standing, .verdict h2"))
    == ["Not approved", "Not approved: 60 rows repeat."]
  tab.click("Check")
  expect not tab.is_visible("Ready to ring")
}

test "a piece with no calls says so" {
  tab = open_tab("/")
  tab.click("Clear calls")
  tab.click("Call sheet")
  expect tab.is_visible("There are no calls in this piece.")
}

test "a call that would come after the bells have stopped is faded, and isn't printed" {
  tab = open_tab("/")
  tab.click("Pattern")
  enter(tab, "Place notation", "x16".repeat(7))
  enter(tab, "Leads", "1")
  tab.click("Call sheet")
  expect tab.texts(css("#length")) == ["12 changes in 1 lead"]
    and tab.texts(css(".unrung")) == ["Bob"]
  expect tab.is_visible("There are no calls in this piece.")
}

test "a call is faded too if the bells stop in its point, but before it alters anything" {
  tab = open_tab("/")
  enter(tab, "Leads", "1")
  tab.click("Pattern")
  enter(tab, "Place notation", "x16".repeat(6) + "x")
  tab.click("With a single")
  enter(tab, "Pairs of change 12", "1-2")
  tab.click("Call sheet")
  expect tab.texts(css("#length")) == ["12 changes in 1 lead"]
  expect tab.texts(css(".unrung")) == ["Bob"] and tab.count(css(".marks i")) == 0
  expect tab.is_visible("There are no calls in this piece.")
  tab.click("Row 12: Bob")
  expect tab.count(css(".unrung")) == 0 and tab.texts(css(".marks i")) == ["S"]
  expect tab.texts(css("tbody td:nth-child(2)")) == ["Single"]
}

test "printing from anywhere gives the whole sheet, and nothing else" {
  tab = open_tab("/")
  open_piece(tab, "Examples", "Every row of Cambridge Minor")
  tab.set_printing(true)
  expect tab.texts(css("tbody td:first-child"))
    == ["3", "5", "8", "13", "15", "18", "23", "25", "28"]
  expect not tab.is_visible(css("#timeline")) and not tab.is_visible("Print")
}
