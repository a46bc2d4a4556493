// The timeline keeps the playhead in view.
import test_tabs { BrowserTab, becomes_true, css, open_tab, wait }
import ./helpers { enter, from_link, link_to, open_piece }
import ./rules/piece { Piece }
import ./rules/sketches { made_up }

with test_tabs

const laptop = (1280, 560)
const phone = (375, 667)

// Plain hunt, with a bob allowed at each of the lead's last `points` backstrokes.
fn hunt(bells: Int, changes: Int, points: Int) -> Piece {
  bob = "x1".repeat(changes / 2 - points) + "x12".repeat(points)
  made_up(bells, "x1".repeat(changes / 2), bob: bob, leads: 12, calls: "P".repeat(12 * points))
}

// The whole of the playhead's row is between the timeline's top and bottom, and no call covers it.
fn shows_playhead(tab: BrowserTab) -> Bool {
  (row, frame) = (tab.bounding_box(css(".current rect")), tab.bounding_box(css("#timeline")))
  frame.y <= row.y
    and row.y + row.height <= frame.y + frame.height
    and not tab.bounding_boxes(css(".lead footer")).any(calls => calls.overlaps(row))
}

test "the playhead isn't hidden behind the calls of a lead that has six points" {
  tab = from_link(hunt(6, 24, 6))
  tab.resize(1280, 720)
  for _ in 0..10 { tab.press_in("Playhead", "right") }
  wait(1s)
  expect shows_playhead(tab)
}

test "the rows can be seen in a lead that has as many points as it can" {
  tab = from_link(hunt(6, 64, 32))
  wait(1s)
  expect shows_playhead(tab)
}

test "the playhead shows in every row of a lead, whatever the calls and the window" {
  set_time_limit(240s)
  (bells, points, (width, height)) = each(
    (6, 1, laptop),
    (4, 2, phone),
    (4, 4, laptop),
    (12, 4, phone),
    (6, 5, phone),
    (12, 8, laptop),
  )

  tab = from_link(hunt(bells, 16, points))
  tab.resize(width, height)
  for _ in 0..17 {
    tab.press_in("Playhead", "right")
    expect becomes_true(1s, () => shows_playhead(tab))
  }
}

test "a piece that's opened from a link starts at the top of its first lead" {
  tab = from_link(hunt(6, 24, 1))
  wait(1s)
  expect shows_playhead(tab)
  expect tab.bounding_box(css("#lead-1")).x >= tab.bounding_box(css("#timeline")).x
}

type Arrival = link_in_a_new_tab | link_in_this_tab | menu | reload | deletion

test "however a piece is arrived at, its opening row is in view" {
  set_time_limit(120s)
  arrival = each(Arrival.all)
  tab = from_link(hunt(6, 64, 1))
  if arrival != :link_in_a_new_tab { tab.press_in("Playhead", "end") }
  match arrival {
    :link_in_a_new_tab => {}
    :link_in_this_tab => tab.visit(link_to(hunt(12, 32, 4)))
    :menu => open_piece(tab, "Examples", "Every row of Cambridge Minor")
    :reload => tab.reload()
    :deletion => {
      tab.click("Pieces")
      tab.click("Delete this piece")
    }
  }

  wait(1s)
  expect tab.texts(css(".current .count")) == ["0"] and shows_playhead(tab)
  expect tab.bounding_box(css("#lead-1")).x >= tab.bounding_box(css("#timeline")).x
}

test "entering the same number of leads again doesn't scroll the timeline under the next click" {
  tab = open_tab("/")
  enter(tab, "Leads", "7")
  tab.press_in("Playhead", "home")
  enter(tab, "Leads", "7")
  expect tab.bounding_box(css("#lead-7")).overlaps(tab.bounding_box(css("#timeline")))
  tab.click(css("#row-5"))
  expect tab.texts(css(".current .count")) == ["5"]
}
