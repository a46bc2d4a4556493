// Where things are in the timeline, and which part of it is in view.
import page
import ./editor

// These are in pixels. The margins of a lead hold a row's number and that of its twin.
pub const row_height = 20
pub const place_width = 15
pub const margin = 28
const heading_height = 30
const calls_height = 50

// A peal has hundreds of leads, so only this many round the visible ones are drawn.
const most_drawn = 32
const drawn_behind = 4

var left = 0
var top = 0

pub live lead_width = 2 * margin + editor.shown.piece.method.bells * place_width

pub live first_drawn =
  max(0, min(@left / @lead_width - drawn_behind, editor.shown.piece.leads - most_drawn))

pub live end_drawn = min(@first_drawn + most_drawn, editor.shown.piece.leads)

pub fn note_scroll(event: ScrollEvent) { (@left, @top) = (pixels(event.left), pixels(event.top)) }

fn pixels(distance: F64) -> Int { distance.to_int_clamped(0, 1_000_000) }

// Where to scroll so that this row shows. Each way, that's where we are now if it shows already.
fn scroll_for(row: Int) -> (Int, Int) {
  box = page.rect("#timeline") else return (@left, @top)
  (width, height) = (pixels(box.width), pixels(box.height) - calls_height)
  lead = editor.shown.lead_of(row)
  x = lead * @lead_width
  y = heading_height + (row - editor.shown.span_of(lead).first) * row_height
  (
    if @left <= x <= @left + width - @lead_width { @left } else { max(0, x - @lead_width / 2) },
    if @top <= y <= @top + height - row_height { @top } else { max(0, y - height / 3) },
  )
}

pub fn shows_row(row: Int) -> Bool { scroll_for(row) == (@left, @top) }

pub fn reveal_row(row: Int) {
  (x, y) = scroll_for(row)
  if (x, y) != (@left, @top) { Window.scroll("timeline", x, y) }
}
