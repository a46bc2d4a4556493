// Nothing moves from under the pointer while an ending is pointed at or a call is carried.
import test_tabs { BrowserTab, becomes_true, css, open_tab, wait }
import ./helpers { Hand, Silence, aim_at, ending, expect_still, from_link, in_window, outcome }
import ./rules/library { called, first_piece }
import ./rules/piece { Piece }
import ./rules/sketches { made_up, unfinished_piece }
import ./state/speaker { Speaker }

with test_tabs, Speaker = Silence {}

test "in a narrow, tall window, the ending that's pressed is the one that's taken" {
  set_time_limit(240s)
  tab = in_window(each(660, 683, 700), 1200)
  for (number, calling, length) in [
    (2, "W B sB W sF", "108 changes in 9 leads"),
    (1, "W B sB sH", "72 changes in 6 leads"),
    (3, "W B sB sW F", "108 changes in 9 leads"),
  ] {
    (aim, before) = (aim_at(tab, ending(number)), tab.bounding_boxes(css(".ending")))
    Hand.mouse.move(tab, aim)
    expect_still(tab, ".ending", before)
    tab.pointer_down()
    tab.pointer_up()
    expect tab.value("Calling") == calling and outcome(tab) == "Approved: {length}"
    tab.click("Undo")
    wait(1s)
  }
}

test "the tray and the timeline hold still while a call is held over the tray" {
  set_time_limit(240s)
  (tab, hand) = (in_window(each(1024, 683), 768), each(Hand.all))
  (tray, before) = (aim_at(tab, css("#tray")), tab.bounding_boxes(css("#tray, #timeline")))
  hand.carry(tab, "Row 12: Bob", tray)
  expect_still(tab, "#tray, #timeline", before)
  hand.release(tab)
  expect tab.value("Calling") == "B sB sT /6"
}

// These crowd together where the layout is tight, and fall on both sides of where it changes.
const widths = [
  320, 335, 352, 368, 369, 414, 480, 560, 640, 641, 660, 700, 740, 790, 860, 992, 993, 1024, 1080,
  1140, 1200, 1400,
]

const controls = "main > *, #tray, .ending"

test "no preview moves or resizes any part of the page, at any width" {
  set_time_limit(10m)
  tab = from_link(each(first_piece(), called("Little Bob Maximus", "BPPS")))
  expect becomes_true(60s, () => tab.count(css(".ending")) > 0)
  for width in widths {
    tab.resize(width, 2400)
    before = tab.bounding_boxes(css(controls))
    for number in [1, tab.count(css(".ending"))] {
      Hand.mouse.move(tab, aim_at(tab, ending(number)))
      expect tab.bounding_boxes(css(controls)) == before and tab.is_visible("Preview")
    }

    Hand.mouse.press(tab, aim_at(tab, css("#spot-1-1")))
    for place in ["#tray", "#lead-1"] {
      Hand.mouse.move(tab, aim_at(tab, css(place)))
      expect tab.bounding_boxes(css(controls)) == before and tab.is_visible("Preview")
    }

    Hand.mouse.release(tab)
  }
}

// It's on twelve bells, and each number of rows in its verdict has five digits.
fn with_the_longest_verdict() -> Piece {
  half = "x3Tx14x125Tx36x147Tx58x169Tx70x18x9Tx10xET"
  cambridge = made_up(12, "{half},12", bob: "{half},14", single: "{half},1234", calls: "P")
  var piece = unfinished_piece(cambridge.method, 220, 1)
  piece.set_leads(700)
  piece
}

// The verdict's height at each width. All of its text has to fit.
fn verdict_heights(tab: BrowserTab) -> List<F64> {
  widths.map(width => {
    tab.resize(width, 2400)
    expect not tab.overflows_horizontally(css("html, .verdict, .verdict div"))
    tab.bounding_box(css(".verdict")).height
  })
}

test "the verdict takes the same room whatever it says, and all of it can be read" {
  set_time_limit(10m)
  heights = verdict_heights(open_tab("/"))
  tab = from_link(
    if each(true, false) { with_the_longest_verdict() } else { called("Plain Bob Minor", "B") }
  )
  expect verdict_heights(tab) == heights
  Hand.mouse.carry(tab, "New single", aim_at(tab, css("#lead-1")))
  expect tab.is_visible("Preview")
  expect verdict_heights(tab) == heights
}

test "playback doesn't scroll the timeline while a call is carried, even off the leads" {
  set_time_limit(120s)
  tab = in_window(375, 1200)
  tab.click(css("#row-24"))
  tab.click("Play")
  before = tab.bounding_boxes(css(".spot"))
  Hand.mouse.carry(tab, "New bob", aim_at(tab, css(".overview")))
  wait(2s)
  expect tab.texts(css("#position")) == ["Row 25 of 72"]
  expect tab.bounding_boxes(css(".spot")) == before
}
