// Playback: what's heard, shouted and traced.
import test_tabs { BrowserTab, css, open_tab, wait }
import ./helpers { Silence, heard }
import ./state/speaker { Speaker }

with test_tabs, Speaker = Silence {}

fn position(tab: BrowserTab) -> List<Text> { tab.texts(css("#position, #place")) }

test "playback rings the rows in order, with a gap after every second one" {
  tab = open_tab("/")
  tab.click("Play")
  wait(1700ms)
  expect heard() == "123456"
  wait(100ms)
  expect heard() == "123456" + "2"
  wait(1500ms)
  expect heard() == "123456" + "214365" + "2"
  wait(1800ms)
  tab.click("Pause")
  wait(5s)
  expect heard() == "123456" + "214365" + "241635" + "4"
  expect position(tab) == ["Row 3 of 72", "Bell 6 in place 3"]
}

test "playback stops at the last row, and Play then starts over" {
  tab = open_tab("/")
  tab.press_in("Row 60: Single", "right")
  tab.click(css("#row-71"))
  tab.click("Play")
  expect tab.texts(css("q")) == ["Single!"]
  wait(10s)
  expect position(tab)[0] == "Row 72 of 72"
  tab.click("Play")
  wait(1400ms)

  expect heard() == "123465" + "123456" + "123456"
}

test "an edit during playback is heard, even one that cuts off the playhead" {
  tab = open_tab("/")
  tab.click(css("#row-11"))
  tab.click("Play")
  tab.click("Row 12: Bob")
  wait(2900ms)
  tab.click(css("#row-70"))
  tab.click("Remove the last lead")
  wait(5s)
  expect position(tab)[0] == "Row 60 of 60" and tab.is_visible("Play")

  expect heard().starts_with("132546" + "132564")
}

test "a call is shouted two rows ahead" {
  tab = open_tab("/")
  tab.click(css("#row-9"))
  tab.type("Speed", "60")
  tab.click("Play")
  expect tab.count(css("q")) == 0
  wait(1100ms)
  expect position(tab)[0] == "Row 10 of 72" and tab.texts(css("q")) == ["Bob!"]
  wait(3500ms)
  expect tab.count(css("q")) == 0
}

test "the chosen bell is traced as far as the playhead" {
  tab = open_tab("/")
  tab.click("Trace bell 3")
  tab.click(css("#row-2"))
  expect position(tab) == ["Row 2 of 72", "Bell 3 in place 5"]
  expect tab.attribute(css("#lead-1 .rung"), "d") == "M65 10L80 30L95 50"
  expect tab.attribute(css(".tracer"), "cx") == "95" and tab.attribute(css(".tracer"), "cy") == "50"
  expect tab.attribute(css(".playhead"), "x1") == "2" and tab.count(css("#lead-2 .rung")) == 0
  tab.click("Back to the start")
  expect position(tab) == ["Row 0 of 72", "Bell 3 in place 3"]
}

test "the timeline keeps up with the playhead" {
  tab = open_tab("/")
  tab.resize(700, 800)
  tab.type("Speed", "120")
  tab.click(css("#row-47"))
  tab.click("Play")
  wait(9s)
  expect tab.bounding_box(css(".current")).overlaps(tab.bounding_box(css("#timeline")))
}

test "“That's all” is called only if the bells are coming home" {
  tab = open_tab("/")
  tab.click(css("#row-71"))
  tab.click("Play")
  expect tab.count(css("q")) == 0
  tab.click("Clear calls")
  tab.click("Remove the last lead")
  tab.click(css("#row-59"))
  expect tab.texts(css("q")) == ["That's all!"]
}
