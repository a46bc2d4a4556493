// The practice loop.
import test_tabs { BrowserTab, css, open_tab, wait }
import ./helpers { Silence, enter, heard, row }
import ./state/speaker { Speaker }

with test_tabs, Speaker = Silence {}

fn looped(tab: BrowserTab) -> (Text, Text) { (tab.value("First row"), tab.value("Last row")) }

test "a loop rings its rows over and over, until it's switched off" {
  tab = open_tab("/")
  tab.click("Loop")
  expect looped(tab) == ("0", "12")
  enter(tab, "First row", "1")
  enter(tab, "Last row", "2")
  expect tab.texts(css(".looped .count")) == ["1", "2"]
  tab.click("Play")
  wait(6100ms)
  expect heard() == ("214365" + "241635").repeat(2)
  tab.click("Loop")
  wait(1800ms)
  expect heard().ends_with("241635" + "426153") and tab.count(css(".looped")) == 0
}

test "a lead, a shift-click and the slider each set the loop" {
  tab = open_tab("/")
  tab.click("Loop lead 3")
  expect looped(tab) == ("24", "36") and tab.texts(css("#position")) == ["Row 24 of 72"]
  tab.click(css("#row-30"))
  tab.key_down("shift")
  tab.click(css("#row-17"))
  tab.key_up("shift")
  expect looped(tab) == ("17", "30")
  tab.type("End of the loop", "50")
  expect looped(tab) == ("17", "50")
  tab.click("Back to the start")
  expect tab.texts(css("#position")) == ["Row 17 of 72"]
  expect tab.attribute(css(".loop"), "x") == "17" and tab.attribute(css(".loop"), "width") == "33"
}

test "a loop stays within the piece, and its ends never cross" {
  tab = open_tab("/")
  tab.click("Loop lead 6")
  enter(tab, "Last row", "99")
  expect looped(tab) == ("60", "72")
  enter(tab, "Last row", "55")
  expect looped(tab) == ("55", "55")
  enter(tab, "Last row", "70")
  tab.click("Remove the last lead")
  expect looped(tab) == ("55", "60")
  tab.click("Remove the last lead")
  tab.click("Play")
  wait(2900ms)
  expect looped(tab) == ("48", "48") and heard().starts_with("163524" + "16352")
}

test "the traced bell can be left silent" {
  tab = open_tab("/")
  tab.click("Trace bell 4")
  tab.click("Loop")
  tab.click("Leave bell 4 silent, to ring it yourself")
  tab.click("Play")
  wait(3100ms)
  expect heard() == "12356" + "21365"
}

fn loop_rows(tab: BrowserTab, first: Int, last: Int) {
  enter(tab, "Last row", "{last}")
  enter(tab, "First row", "{first}")
}

// Notes the bell that strikes on each beat, or a dash for a gap.
data Ear { blows: Int = 0, beats: Text = "" }

fn play(tab: BrowserTab) -> Ear {
  ear = Ear { blows: heard().size }
  tab.click("Play")
  wait(125ms)
  ear
}

fn Ear.listen(edit self, beats: Int) {
  for _ in 0..beats {
    struck = heard()
    @beats.add(if struck.size == @blows { "-" } else { struck[@blows..] })
    @blows = struck.size
    wait(250ms)
  }
}

// The beats of these rows, with the gap after each even one.
fn beats_of(tab: BrowserTab, numbers: [Int]) -> Text {
  numbers.map(number => row(tab, number) + if number % 2 == 0 { "-" } else { "" }).join("")
}

fn rows(first: Int, last: Int) -> List<Int> { List.filled_by(last - first + 1, i => first + i) }

fn expect_played(tab: BrowserTab, beats: Str) {
  var ear = play(tab)
  ear.listen(beats.size)
  expect ear.beats == beats
}

test "a lead's loop leaves out its first row when it comes round, and still shows it" {
  set_time_limit(120s)
  tab = open_tab("/")
  tab.click("Loop lead 3")
  expect_played(tab, beats_of(tab, rows(24, 36) + rows(25, 36) + rows(25, 36)))
  expect looped(tab) == ("24", "36")
  expect tab.texts(css(".looped .count")) == rows(24, 36).map(number => "{number}")
}

test "a loop of one row has the gap after every second ringing" {
  tab = open_tab("/")
  tab.click("Loop")
  loop_rows(tab, 0, 0)
  expect_played(tab, "123456-123456123456-123456123456-123456")
}

test "a loop keeps the rhythm, whatever its length and whichever stroke it starts on" {
  set_time_limit(120s)
  (first, size) = (each(1, 2), each(2, 3, 4))
  last = first + size - 1
  tab = open_tab("/")
  tab.click("Loop")
  loop_rows(tab, first, last)
  again = rows(first + size % 2, last)
  expect_played(tab, beats_of(tab, rows(first, last) + again + again[..1]))
}

test "a loop of one row starts with that row's own stroke" {
  tab = open_tab("/")
  tab.click("Loop")
  loop_rows(tab, 1, 1)
  expect_played(tab, "214365214365-214365214365-2")
}

test "a loop of the whole piece rings rounds once at its join" {
  tab = open_tab("/")
  tab.press_in("Row 60: Single", "right")
  tab.click("Loop")
  loop_rows(tab, 0, 72)
  tab.click(css("#row-71"))
  expect_played(tab, "123465123456-214365")
}

test "a loop of one row that's widened at either stroke keeps the rhythm" {
  set_time_limit(120s)
  (beats_before, expected) =
    each((3, "123456-214365241635-2"), (9, "123456-123456123456-214365241635-2"))

  tab = open_tab("/")
  tab.click("Loop")
  loop_rows(tab, 0, 0)
  var ear = play(tab)
  ear.listen(beats_before)
  enter(tab, "Last row", "2")
  ear.listen(expected.size - beats_before)
  expect ear.beats == expected
}

test "a row outside the loop isn't rung, even if it's picked during playback" {
  tab = open_tab("/")
  tab.click("Loop")
  loop_rows(tab, 1, 2)
  tab.click("Play")
  wait(1600ms)
  tab.click(css("#row-30"))
  wait(2900ms)
  expect heard() == "214365" + "2" + "214365" + "241635"
}
