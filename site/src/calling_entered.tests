// The Calling field: what it shows, and what it takes or refuses.
import test_tabs { BrowserTab, css, open_tab, wait }
import ./helpers { calls, enter, in_method, leads_with, open_piece, outcome, verdict }

with test_tabs

fn refusal(tab: BrowserTab) -> Text { tab.texts(css(".calling [role=alert]")).join("") }

test "the field follows a drop, and the bell that's traced" {
  tab = open_tab("/")
  expect tab.value("Calling") == "W B sB sT /6" and tab.is_visible("Calling from bell 6")
  tab.drag("Row 60: Single", css("#lead-6"))
  expect tab.value("Calling") == "W B sB sH"
  tab.click("Trace bell 2")
  expect tab.value("Calling") == "I H sW sB" and tab.is_visible("Calling from bell 2")
  tab.click("Trace bell 1")
  expect tab.value("Calling") == "1 1:2 s1 s1:2" and calls(tab) == "BPBSPS"
}

test "a calling replaces the calls and the length, as one step for Undo" {
  tab = in_method("Plain Bob Major")
  enter(tab, "Calling", "3(W 3H)")
  expect outcome(tab) == "Approved: 1,008 changes in 63 leads"
  expect leads_with(tab, :bob) == [1, 7, 14, 21, 22, 28, 35, 42, 43, 49, 56, 63]
  expect tab.value("Calling") == "3(W 3H)" and tab.is_focused("Calling")
  expect tab.value("Title") == "Plain Bob Major"
  tab.click("Undo")
  expect calls(tab) == "PPPPPPP" and tab.value("Calling") == ""
}

test "brackets nest, with commas and in any capitals" {
  tab = open_tab("/")
  enter(tab, "Calling", "2(3(w,h,w) SH)")
  expect outcome(tab) == "Approved: 720 changes in 60 leads"
    and leads_with(tab, :single) == [30, 60]
  expect tab.value("Calling") == "2(W H 2W H 2W H W sH)"
}

test "in Kent, three Homes come in three leads" {
  tab = in_method("Kent Treble Bob Minor")
  enter(tab, "Calling", "3H")
  expect calls(tab) == "BBB" and outcome(tab) == "Approved: 72 changes in 3 leads"
}

test "a peal of Yorkshire can be typed" {
  tab = in_method("Yorkshire Surprise Major")
  enter(tab, "Calling", "5(2M 2W 3H)")
  expect outcome(tab) == "Approved: 5,600 changes in 175 leads"
  expect leads_with(tab, :bob)[..5] == [3, 10, 11, 18, 21]
}

test "a false calling is taken and judged, and an empty one is the plain course" {
  tab = open_tab("/")
  enter(tab, "Calling", "W")
  expect calls(tab) == "B" and verdict(tab) == "Not approved"
  expect tab.texts(css("#last-row b")).join("") == "123564"
  enter(tab, "Calling", "W /8")
  expect calls(tab) == "BPPPPPPP" and tab.is_visible("Row 72 is row 12 again")
  enter(tab, "Calling", "H:2")
  expect calls(tab) == "PPPPPPPPPB" and tab.is_visible("Row 60 is row 0 again")
  enter(tab, "Calling", "2s2")
  expect calls(tab) == "PPSPPPPSPP" and outcome(tab) == "Approved: 120 changes in 10 leads"
  expect tab.value("Calling") == "2sB"
  enter(tab, "Calling", "")
  expect calls(tab) == "PPPPP"
  tab.click("Add a lead")
  expect tab.value("Calling") == "/6"
}

test "a calling that's refused stays to be mended, and changes nothing" {
  tab = open_tab("/")
  for text in ["W M", "sI", "7", "WH", "0H", "W (H", "2()", "W H /4", "W /701"] {
    enter(tab, "Calling", text)
    expect refusal(tab) != "" and tab.value("Calling") == text
  }

  enter(tab, "Calling", "W 1")
  expect refusal(tab) == "Call 2 doesn't come up within 700 leads."
  enter(tab, "Calling", "999(999(999H))")
  tab.click("Pattern")
  expect refusal(tab) == "Call 141 doesn't come up within 700 leads."
  expect calls(tab) == "BPBSSP" and tab.is_disabled("Undo")
  enter(tab, "Calling", "140H")
  expect tab.value("Leads") == "700" and refusal(tab) == ""
}

test "the page copes with numbers of any size, and brackets of any depth" {
  tab = open_tab("/")
  huge = "9".repeat(40)
  for text in ["{huge}H", "9(".repeat(200) + "H" + ")".repeat(200), "140H H:{huge}"] {
    enter(tab, "Calling", text)
    expect refusal(tab) == "Call 141 doesn't come up within 700 leads."
    tab.press("escape")
  }

  enter(tab, "Calling", "/{huge}")
  expect refusal(tab) == "A length is from 1 to 700 leads."
}

test "a calling is from the bell that's traced" {
  tab = in_method("Plain Bob Doubles")
  for (bell, leads) in [(5, [4, 8, 12]), (2, [2, 6, 10])] {
    tab.click("Trace bell {bell}")
    enter(tab, "Calling", "3H")
    expect leads_with(tab, :bob) == leads and outcome(tab) == "Approved: 120 changes in 12 leads"
  }
}

test "Stedman has two points in a lead and no bobs, and a faded call has no word" {
  tab = open_tab("/")
  open_piece(tab, "Examples", "Every row of Stedman Doubles")
  expect tab.value("Calling") == "sH sF:2"
  enter(tab, "Calling", "H")
  expect refusal(tab) == "Call 1 doesn't come up within 700 leads."
  enter(tab, "Calling", "sF sH")
  expect calls(tab) == "PPSPPSPP" and outcome(tab) == "Approved: 38 changes in 4 leads"
  expect tab.texts(css(".unrung")) == ["+", "+"]
  tab.click("Row 42: no call")
  expect tab.texts(css(".unrung[data-call]")) == ["Single"] and tab.value("Calling") == "sF sH"

  // Passing through the field isn't entering it.
  tab.focus("Calling")
  tab.focus("Leads")
  expect calls(tab) == "PPSPPSSP"
}

test "a calling is taken when the focus leaves, from the bell that it was typed for" {
  tab = in_method("Plain Bob Doubles")
  tab.type("Calling", "3H")
  tab.click("Trace bell 2")
  expect calls(tab) == "PPPB".repeat(3)
}

type Interruption = escape | title | undo | same_piece | other_piece | other_bell | other_tab

test "refused text gives way, even to a calling that reads as it did before" {
  set_time_limit(120s)
  tab = open_tab("/")
  enter(tab, "Calling", "")
  open_piece(tab, "New, in a method", "Plain Bob Major")
  enter(tab, "Calling", "WH")
  expect refusal(tab) != ""
  match each(Interruption.all) {
    :escape => tab.press("escape")
    :title => enter(tab, "Title", "For Sunday")
    :undo => tab.click("Undo")
    :same_piece => open_piece(tab, "New, in a method", "Plain Bob Major")
    :other_piece => open_piece(tab, "New, in a method", "Yorkshire Surprise Major")
    :other_bell => tab.click("Trace bell 2")
    :other_tab => enter(open_tab("/"), "Title", "For Sunday")
  }

  wait(100ms)
  expect tab.value("Calling") == "" and refusal(tab) == ""
}
