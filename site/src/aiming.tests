// Nothing moves from under the pointer while an ending is pointed at or a call is carried.
import test_tabs { css, wait }
import ./helpers { Hand, aim_at, ending, expect_still, in_window, outcome }

with test_tabs

test "in a narrow, tall window, the ending that's pressed is the one that's taken" {
  set_time_limit(240s)
  tab = in_window(each(660, 683, 700), 1200)
  for (number, calling, length) in [
    (2, "W B sB W sF", "108 changes in 9 leads"),
    (1, "W B sB sH", "72 changes in 6 leads"),
    (3, "W B sB sW F", "108 changes in 9 leads"),
  ] {
    (aim, before) = (aim_at(tab, ending(number)), tab.bounding_boxes(css(".ending")))
    Hand.mouse.move(tab, aim)
    expect_still(tab, ".ending", before)
    tab.pointer_down()
    tab.pointer_up()
    expect tab.value("Calling") == calling and outcome(tab) == "Approved: {length}"
    tab.click("Undo")
    wait(1s)
  }
}

test "the tray and the timeline hold still while a call is held over the tray" {
  set_time_limit(240s)
  (tab, hand) = (in_window(each(1024, 683), 768), each(Hand.all))
  (tray, before) = (aim_at(tab, css("#tray")), tab.bounding_boxes(css("#tray, #timeline")))
  hand.press(tab, aim_at(tab, "Row 12: Bob"))
  hand.move(tab, tray)
  expect_still(tab, "#tray, #timeline", before)
  hand.release(tab)
  expect tab.value("Calling") == "B sB sT /6"
}
