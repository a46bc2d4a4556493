// A press or a drag that comes while a field is half typed.
import test_tabs { css }
import ./helpers { Hand, aim_at, enter, in_window, leads_with }

with test_tabs

test "a drag straight after typing a length lands where it's aimed" {
  set_time_limit(120s)
  (leads, hand, tab) = (each("12", "30"), each(Hand.all), in_window(1400, 900))
  tab.type("Leads", leads)
  target = aim_at(tab, "Row 72: no call")
  hand.press(tab, aim_at(tab, "Row 60: Single"))
  hand.move(tab, target)
  hand.release(tab)
  expect tab.value("Calling") == "W B sB sH /{leads}" and leads_with(tab, :single) == [4, 6]
}

test "a press straight after typing a length places its call, and has the focus" {
  set_time_limit(120s)
  (hand, tab) = (each(Hand.all), in_window(1400, 900))
  tab.type("Leads", "12")
  before = tab.bounding_box(css("#spot-2-1"))
  hand.press(tab, aim_at(tab, css("#spot-2-1")))
  hand.release(tab)
  expect tab.value("Calling") == "W F H sW sF /12" and leads_with(tab, :bob) == [1, 2, 3]
  expect tab.is_focused("Row 24: Bob") and tab.bounding_box(css("#spot-2-1")) == before
}

test "entering a length by the keys scrolls to the last lead" {
  tab = in_window(1400, 900)
  tab.type("Leads", "12")
  tab.press(each("enter", "tab"))
  expect tab.bounding_box(css("#lead-12")).overlaps(tab.bounding_box(css("#timeline")))
}
