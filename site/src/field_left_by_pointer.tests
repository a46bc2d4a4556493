// A press or a drag that comes while a field is half typed.
import test_tabs { BrowserTab, css, open_tab, role, wait }
import ./helpers { Hand, aim_at, ending, enter, in_window, leads_with, outcome, stored_text }

with test_tabs

test "a drag straight after typing a length lands where it's aimed" {
  set_time_limit(120s)
  (leads, hand, tab) = (each("12", "30"), each(Hand.all), in_window(1400, 900))
  tab.type("Leads", leads)
  hand.carry(tab, "Row 60: Single", aim_at(tab, "Row 72: no call"))
  hand.release(tab)
  expect tab.value("Calling") == "W B sB sH /{leads}" and leads_with(tab, :single) == [4, 6]
}

test "a press straight after typing a length places its call, and has the focus" {
  set_time_limit(120s)
  (hand, tab) = (each(Hand.all), in_window(1400, 900))
  tab.type("Leads", "12")
  before = tab.bounding_box(css("#spot-2-1"))
  hand.press(tab, aim_at(tab, css("#spot-2-1")))
  hand.release(tab)
  expect tab.value("Calling") == "W F H sW sF /12" and leads_with(tab, :bob) == [1, 2, 3]
  expect tab.is_focused("Row 24: Bob") and tab.bounding_box(css("#spot-2-1")) == before
}

test "“Add a lead” straight after typing a length adds to that length" {
  tab = in_window(1400, 900)
  tab.type("Leads", "12")
  tab.click("Add a lead")
  expect tab.value("Calling") == "W B sB sT /13"
  expect outcome(tab) == "Not approved: 156 changes in 13 leads"
}

test "a press on a row straight after typing a length goes to that row of the longer piece" {
  tab = in_window(1400, 900)
  tab.type("Leads", "12")
  tab.click(css("#row-30"))
  expect tab.texts(css("#position")) == ["Row 30 of 144"]
}

test "entering a length by the keys scrolls to the last lead" {
  tab = in_window(1400, 900)
  tab.type("Leads", "12")
  tab.press(each("enter", "tab"))
  expect tab.bounding_box(css("#lead-12")).overlaps(tab.bounding_box(css("#timeline")))
}

// Entries that would each move something when they take effect. In each, `lead` is in view and has
// a bob before and after, and the lead after it has no call.
table Entry   | field: Str          | text: Str               | lead: Int {
  longer      | "Leads"             | "12"                    | 1
  shorter     | "Leads"             | "27"                    | 25
  calling     | "Calling"           | "W\n\n\n\n\nH /9"       | 1
  notation    | "Place notation"    | "x36x14x12x36x14x56,12" | 1
  extra_point | "Pairs of change 6" | "1-2 4-5"               | 1
}

fn half_typed(entry: Entry, browser: Str) -> BrowserTab {
  tab = open_tab("/", browser)
  tab.resize(1400, 900)
  if entry == :shorter {
    enter(tab, "Leads", "30")
    tab.click(css("#spot-25-1"))
  }

  if entry is :notation | :extra_point {
    tab.click("Pattern")
    tab.click("With a bob")
  }

  wait(1s)
  tab.type(entry.field, "")
  tab.paste(entry.field, entry.text)
  tab
}

type Move = press_a_point | press_in_the_panel | drag_to_a_lead | drag_to_the_tray

test "after any half-typed entry, a press or a drag does what it would after Enter" {
  set_time_limit(10m)
  (entry, move, hand) = (each(Entry.all), each(Move.all), each(Hand.all))
  (call, next_lead) = (css("#lead-{entry.lead} .spot:last-child"), "#lead-{entry.lead + 1}")
  from = match move {
    :press_a_point => css("{next_lead} .spot:last-child")
    :press_in_the_panel => css(".side-panel :is(p > .link, ol + button)")
    :drag_to_a_lead | :drag_to_the_tray => call
  }

  to: Text? = match move {
    :drag_to_a_lead => css("{next_lead} .line:last-child")
    :drag_to_the_tray => css("#tray")
    else => none
  }

  careful = half_typed(entry, "careful")
  careful.press("enter")
  wait(1s)
  entered = result_in(careful)
  if to is some(place) { careful.drag(from, place) } else { careful.click(from) }
  expect result_in(careful) != entered

  hasty = half_typed(entry, "hasty")
  hasty.hover(from)  // This scrolls it into view.
  target = to.map(place => aim_at(hasty, place))
  hand.press(hasty, aim_at(hasty, from))
  if target is some(aim) { hand.move(hasty, aim) }
  hand.release(hasty)
  expect result_in(hasty) == result_in(careful)
}

// The saved pieces, and whether the guide is open.
fn result_in(tab: BrowserTab) -> (Text?, Int) { (stored_text(tab), tab.count(role(:dialog))) }

test "a call that a half-typed entry takes away isn't carried, and nor is one in its place" {
  set_time_limit(120s)
  (field, text, calling) = each(("Leads", "3", "W B"), ("Calling", "3H", "3H"))
  tab = in_window(1400, 900)
  tab.type(field, text)
  Hand.mouse.carry(tab, "Row 60: Single", aim_at(tab, css("#spot-2-1")))
  expect tab.count(css(".in-hand")) == 0
  Hand.mouse.release(tab)
  expect tab.value("Calling") == calling
}

fn press_the_first_ending(tab: BrowserTab, hand: Hand) {
  hand.press(tab, aim_at(tab, ending(1)))
  hand.release(tab)
  wait(1s)
  expect not tab.is_visible("Preview")
}

test "a press on an ending straight after typing a title saves the one and takes the other" {
  set_time_limit(120s)
  tab = in_window(1400, 900)
  tab.type("Title", "Mine")
  press_the_first_ending(tab, each(Hand.all))
  for _ in 0..2 {
    expect tab.value("Title") == "Mine" and tab.value("Calling") == "W B sB sH"
    expect outcome(tab) == "Approved: 72 changes in 6 leads"
    tab.reload()
  }
}

test "a press on an ending straight after typing a length takes only the length" {
  set_time_limit(120s)
  tab = in_window(1400, 900)
  tab.type("Leads", "12")
  press_the_first_ending(tab, each(Hand.all))
  expect tab.value("Calling") == "W B sB sT /12"
  expect outcome(tab) == "Not approved: 144 changes in 12 leads"
}

test "a press takes its ending unless the half-typed entry changes the calls or the length" {
  set_time_limit(5m)
  taken = "W B sB sH"
  (field, text, calling) = each(
    ("Title", "", taken),
    ("Title", "One call astray ", taken),
    ("Leads", "06", taken),
    ("Leads", "many", taken),
    ("Leads", "5", "W B sB sT"),
    ("Calling", "w,b,sb,st /6", taken),
    ("Calling", "WH", taken),
    ("Calling", "W B sB sT /9", "W B sB sT /9"),
    ("Last row", "9", taken),
  )

  tab = in_window(each(683, 1400), 1200)
  tab.click("Loop")
  tab.type(field, text)
  press_the_first_ending(tab, :mouse)
  expect tab.value("Calling") == calling
  expect tab.value("Title") == if field == "Title" { text.trim() } else { "One call astray" }
}

test "a press on a repeat that a half-typed entry takes away doesn't go to the one in its place" {
  tab = in_window(1400, 900)
  tab.type("Calling", "W /8")
  tab.click("Rows 60–71")
  expect tab.is_visible("Row 72 is row 12 again") and tab.is_visible("Row 0 of 96")
}
