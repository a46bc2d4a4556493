// The call sheet, on the screen and on paper.
import test_tabs { css, open_tab }
import ./helpers { enter, open_piece, outcome }

with test_tabs

test "the sheet lists each call, when to say it and what it brings up" {
  tab = open_tab("/")
  tab.click("Call sheet")
  expect tab.texts(css("#summary")) == ["Plain Bob Minor, on 6 bells. 72 changes."]
  expect tab.texts(css("#standing")) == ["Not approved: 12 rows repeat, and it doesn't come home."]
  expect tab.count(css("#finish")) == 0
  expect tab.texts(css("#calling")) == ["Calling from bell 6: W B sB sT /6"]
  tab.press_in("Row 60: Single", "right")
  tab.click("Trace bell 2")
  expect tab.texts(css("#calling")) == ["Calling from bell 2: I H sW sB"]
  expect tab.texts(css("tbody tr")) == [
    "1 Bob I 10 315264 123564 2",
    "3 Bob H 34 614352 136452 6",
    "4 Single sW 46 615324 163524 5",
    "6 Single sB 70 214356 123456 2",
  ]
  expect tab.texts(css("#standing")) == ["Approved: it comes home, and no row repeats."]
  expect tab.texts(css("#finish")) == ["Call “That's all” as the bells come home, at row 72."]
  expect tab.texts(css("dd")) == ["x16x16x16x16x16x12", "14 at change 12", "1234 at change 12"]
}

test "README.md's example goes from the false piece to its printed calls" {
  tab = open_tab("/")
  expect tab.value("Title") == "One call astray" and tab.value("Calling") == "W B sB sT /6"
  expect tab.texts(css(".verdict h2, #truth, #home"))
    == ["Not approved", "12 rows repeat", "Doesn't come home"]
  tab.drag(css("#spot-5-1"), css("#spot-6-1"))
  expect outcome(tab) == "Approved: 72 changes in 6 leads" and tab.value("Calling") == "W B sB sH"
  tab.click("Print the calls")
  expect tab.texts(css("thead th"))
    == ["Lead", "Call", "Position", "Say it in row", "Brings up", "Bell 6's place"]
  expect tab.texts(css("tbody tr")) == [
    "1 Bob W 10 315264 123564 5",
    "3 Bob B 34 614352 136452 3",
    "4 Single sB 46 615324 163524 2",
    "6 Single sH 70 214356 123456 6",
  ]
}

test "a calling in parts has a heading before each, for as long as it's in parts" {
  tab = open_tab("/")
  open_piece(tab, "New, in a method", "Plain Bob Major")
  tab.click("Call sheet")
  enter(tab, "Calling", "3(W 3H)")
  expect tab.texts(css("#calling")) == ["Calling from bell 8: 3(W 3H)"]
  expect tab.texts(css("thead th"))[2] == "Position"
  lines = css(".part, tbody td:is(:first-child, :nth-child(3))")
  expect tab.texts(lines).join(" ")
    == "Part 1 1 W 7 H 14 H 21 H Part 2 22 W 28 H 35 H 42 H Part 3 43 W 49 H 56 H 63 H"
  enter(tab, "Calling", "W sH:2")
  expect tab.texts(lines).join(" ") == "1 W 14 sH:2"
  tab.click("Undo")
  expect tab.count(css(".part")) == 3
  tab.click("Undo")
  expect tab.is_visible("There are no calls in this piece.")
}

test "a position is where the bell would have been, if the bells stop partway through the call" {
  tab = open_tab("/")
  open_piece(tab, "New, in a method", "Grandsire Doubles")
  enter(tab, "Calling", "B sH sB sF")
  tab.click("Call sheet")
  expect tab.texts(css("#spot-4-1, tbody tr:last-child"))
    == ["Single sF", "4 Single sF 37 23145 12345 5"]
}

test "a sheet isn't approved if either condition fails alone" {
  tab = open_tab("/")
  tab.click("Clear calls")
  tab.click("Call sheet")
  enter(tab, "Leads", "4")
  expect tab.texts(css("#standing, .verdict h2"))
    == ["Not approved", "Not approved: it doesn't come home."]
  enter(tab, "Leads", "10")
  expect tab.texts(css("#standing, .verdict h2"))
    == ["Not approved", "Not approved: 60 rows repeat."]
  tab.click("Check")
  expect not tab.is_visible("Ready to ring")
}

test "a piece with no calls says so" {
  tab = open_tab("/")
  tab.click("Clear calls")
  tab.click("Call sheet")
  expect tab.is_visible("There are no calls in this piece.")
  enter(tab, "Leads", "5")
  expect tab.texts(css("#calling")) == ["Calling from bell 6: no calls"]
}

test "a call that would come after the bells have stopped is faded, and isn't printed" {
  tab = open_tab("/")
  tab.click("Pattern")
  enter(tab, "Place notation", "x16".repeat(7))
  enter(tab, "Leads", "1")
  tab.click("Call sheet")
  expect tab.texts(css("#length")) == ["12 changes in 1 lead"]
    and tab.texts(css(".unrung")) == ["Bob"]
  expect tab.is_visible("There are no calls in this piece.")
}

test "a call is faded too if the bells stop in its point, but before it alters anything" {
  tab = open_tab("/")
  enter(tab, "Leads", "1")
  tab.click("Pattern")
  enter(tab, "Place notation", "x16".repeat(6) + "x")
  tab.click("With a single")
  enter(tab, "Pairs of change 12", "1-2")
  tab.click("Call sheet")
  expect tab.texts(css("#length")) == ["12 changes in 1 lead"]
  expect tab.texts(css(".unrung")) == ["Bob"] and tab.count(css(".marks i")) == 0
  expect tab.is_visible("There are no calls in this piece.")
  tab.click("Row 12: Bob")
  expect tab.count(css(".unrung")) == 0 and tab.texts(css(".marks i")) == ["S"]
  expect tab.texts(css("tbody td:nth-child(2)")) == ["Single"]
}

test "printing from anywhere gives the whole sheet, and nothing else" {
  tab = open_tab("/")
  open_piece(tab, "Examples", "Every row of Cambridge Minor")
  tab.set_printing(true)
  expect tab.texts(css("tbody td:first-child"))
    == ["3", "5", "8", "13", "15", "18", "23", "25", "28"]
  expect not tab.is_visible(css("#timeline")) and not tab.is_visible("Print")
}
