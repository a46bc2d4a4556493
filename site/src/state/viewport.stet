// Where things are in the timeline, and which part of it is in view.
import page
import ./preview

// These are in pixels. The margins of a lead hold a row's number and that of its twin.
pub const row_height = 20
pub const place_width = 15
pub const margin = 28
const heading_height = 30
const scrollbar_height = 20

// The calls stay in view while a long lead scrolls behind them, unless they'd cover too much of it.
const most_pinned_points = 4

// A peal has hundreds of leads, so only a window's worth are drawn, and this many on either side.
const spare_leads = 4

var left = 0
var top = 0
var window_width = Window.size().0

pub live lead_width = 2 * margin + preview.shown.piece.method.bells * place_width

pub live are_calls_pinned = preview.shown.piece.method.points.size <= most_pinned_points

live most_drawn = @window_width / @lead_width + 2 * spare_leads

pub live first_drawn =
  max(0, min(@left / @lead_width - spare_leads, preview.shown.piece.leads - @most_drawn))

pub live end_drawn = min(@first_drawn + @most_drawn, preview.shown.piece.leads)

task watch_window {
  loop {
    await Window.wait_for(["resize"])
    @window_width = Window.size().0
  }
}

pub fn note_scroll(event: ScrollEvent) { (@left, @top) = (pixels(event.left), pixels(event.top)) }

fn pixels(distance: F64) -> Int { distance.to_int_clamped(0, 1_000_000) }

// There's none until the page has been drawn, and a link's piece is opened before that.
fn size() -> (Int, Int)? {
  box = try page.rect("#timeline")
  (pixels(box.width), pixels(box.height))
}

// How much of the bottom of the frame has something in front of the rows.
fn covered_height() -> Int {
  calls = if @are_calls_pinned { page.rect("#timeline footer") } else { none }
  scrollbar_height + pixels(calls?.height else 0.0)
}

fn corner_of(row: Int) -> (Int, Int) {
  lead = preview.shown.lead_of(row)
  (lead * @lead_width, heading_height + (row - preview.shown.span_of(lead).first) * row_height)
}

// Whether any of the row is within the timeline's frame.
pub fn shows_row(row: Int) -> Bool {
  (width, height) = size() else return false
  (x, y) = corner_of(row)
  @left - @lead_width < x < @left + width and @top - row_height < y < @top + height
}

// Scrolls only the way that it has to, so that the whole row shows clear of the calls.
pub fn reveal_row(row: Int) {
  (width, height) = size() else return
  (x, y) = corner_of(row)
  (spare_width, spare_height) = (width - @lead_width, height - covered_height() - row_height)
  new_left = if @left <= x <= @left + spare_width { @left } else { max(0, x - spare_width / 5) }
  new_top = if @top <= y <= @top + spare_height { @top } else { max(0, y - spare_height / 3) }
  if (new_left, new_top) != (@left, @top) { Window.scroll("timeline", new_left, new_top) }
}

// For a row that an edit has only just added.
pub action reveal_row_once_drawn(row: Int) {
  restart if running

  await next_draw()
  reveal_row(min(row, preview.shown.changes()))
}
