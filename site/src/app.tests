// The page as a whole: what it first shows, how it fits a screen, and use at random.
import test_tabs { css, open_tab, wait }
import ./helpers { open_piece }

with test_tabs

test "the first piece shows its rows, its repeats and where it ends" {
  tab = open_tab("/")
  expect tab.texts(css(".verdict h2")) == ["Not approved"]
  expect tab.texts(css("#length")) == ["72 changes in 6 leads"]
  expect tab.texts(css("#lead-1 .bells"))[..3] == ["123456", "214365", "241635"]
  expect tab.texts(css("#row-12 .bells")) == ["123564"]
  expect tab.texts(css("#truth")) == ["12 rows repeat"]
  expect tab.texts(css("#first-repeat")) == ["Row 60 is row 24 again"]
  expect tab.texts(css("#home")) == ["Doesn't come home"]
  expect tab.texts(css("#last-row b")).join("") == "164352"
  expect tab.texts(css("#last-row .astray")) == ["6", "4", "3", "2"]
  expect tab.count(css(".repeated")) == 24
  expect tab.texts(css("#row-24 .twin")) == ["=60"] and tab.texts(css("#row-71 .twin")) == ["=35"]
}

test "the blue line runs through the heaviest bell" {
  tab = open_tab("/")
  places = [6, 5, 4, 3, 2, 1, 1, 2, 3, 4, 5, 6, 5]
  points = List.filled_by(13, line => "{20 + 15 * places[line]} {10 + 20 * line}")
  expect tab.attribute(css("#lead-1 .trace"), "d") == "M{points.join("L")}"
}

test "the gold line runs through the treble, and a rule shows where each call takes effect" {
  tab = open_tab("/")
  expect (tab.attribute(css("#lead-2 .treble"), "d") else "").starts_with("M35 10L50 30L65 50")
  expect tab.attribute(css("#row-12"), "transform") == "translate(0 240)"
  expect tab.attribute(css("#rule-1-1"), "y1") == "240"
  expect [1, 2, 4].map(lead => tab.attribute(css("#rule-{lead}-1"), "data-call") else "")
    == ["bob", "", "single"]
}

test "a laptop has room for a whole lead of the first piece, with the calling under it" {
  tab = open_tab("/")
  tab.resize(1280, 720)
  expect tab.bounding_box(css("#leads")).height <= tab.bounding_box(css("#timeline")).height
  play = tab.bounding_box("Play")
  expect play.y + play.height <= 720.0
}

test "the page fits a phone, even on twelve bells" {
  tab = open_tab("/")
  tab.resize(375, 740)
  open_piece(tab, "New, in a method", "Little Bob Maximus")
  tab.click("Loop")
  tab.click("Row 8: no call")
  for section in ["Pattern", "Call sheet", "Check"] {
    tab.click(section)
    wait(1s)
    expect not tab.overflows_horizontally(css("html"))
  }
}

test "the page survives a person pressing things at random" {
  set_time_limit(240s)
  open_tab("/").run_random_steps(150)
}
