// Dragging a call. The piece isn't changed until the drop, so there's nothing for a cancel to undo.
import page
import extra/sortable/dragging
import ../rules/method { Call }
import ../rules/piece { Piece, Spot }
import ./editor
import ./focus
import ./layout
import ./preview
import ./viewport { row_height }

// A call that's being dragged. One that came from the tray has no spot.
pub data Held { call: Call, from: Spot? = none }

pub type Target = spot(Spot) | tray

pub var held: Held? = none
pub var target: Target? = none

pub live drag = dragging.drag<Held>(
  on.lift: pick_up(value),
  on.follow: aim(),
  on.drop: put_down(),
  on.cancel: let_go(),
)

// A field that's half typed takes effect as a call is lifted, which may change the piece under it.
action pick_up(lifted: Held) {
  restart if running

  @held = lifted
  before = copy editor.piece

  // The layout is frozen first, so that the field's edit moves nothing that's being aimed at.
  layout.freeze()
  focus.leave_field()

  // Aiming measures the page, so it waits until that edit is drawn. The drag may end meanwhile.
  await next_draw()
  if @held is none { return }
  @held = lifted.after_edit(before, editor.piece) else return cancel()
  aim_afresh()
}

// The same call in the edited piece, or none if the edit took it away. Its point may have another
// number now, but is as far from the lead's end as it was.
fn Held.after_edit(self, before: Piece, after: Piece) -> Held? {
  from = @from else return self
  spot = try after.spots_in(from.lead).first_where(spot => {
    after.changes_after(spot) == before.changes_after(from) and after.call_at(spot) == @call
  })

  Held { ..self, from: spot }
}

pub fn can_land_on(spot: Spot) -> Bool {
  carried = @held else return false
  if carried.from is some(from) {
    editor.piece.can_move(from, spot)
  } else {
    editor.piece.allows(spot, carried.call)
  }
}

fn Held.land(self, edit piece: Piece, target: Target) {
  match (target, @from) {
    (:spot(to), some(from)) => piece.move(from, to)
    (:spot(to), none) => piece.place(to, @call)
    (:tray, some(from)) => piece.clear(from)
    (:tray, none) => {}
  }
}

// The piece as it would be after a drop, which the page shows meanwhile.
fn outcome() -> Piece? {
  var piece = copy editor.piece
  (try @held).land(edit piece, try @target)
  piece
}

pub fn aim() {
  found = target_at(@drag.pointer)
  if found == @target { return }
  @target = found
  preview.note(:call_aimed(outcome()))
}

// Any target that was found before the edit was for the old piece.
fn aim_afresh() {
  @target = none
  aim()
}

fn put_down() {
  if outcome() is some(piece) { editor.change(it => it = copy piece) }
  let_go()
}

pub fn cancel() {
  @drag.stop()
  let_go()
}

fn let_go() {
  (@held, @target) = (none, none)
  preview.note(:call_let_go)
  layout.thaw()
}

pub fn spot_id(spot: Spot) -> HtmlName { "spot-{spot.lead + 1}-{spot.point + 1}" }

// Anywhere over a lead will do, and the call snaps to the nearest spot in it that allows it.
fn target_at(pointer: dragging.Point) -> Target? {
  if is_over("#tray", pointer) { return :tray }
  if not is_over("#timeline", pointer) { return none }
  track = try page.rect("#leads")
  across = (pointer.x - track.x) / F64(viewport.lead_width)
  spots = editor.piece.spots_in(try across.floor().to_int()).filter(spot => can_land_on(spot))
  :spot(try spots.min_by(spot => distance_to(spot, pointer)))
}

fn is_over(selector: Str, pointer: dragging.Point) -> Bool {
  box = page.rect(selector) else return false
  box.x <= pointer.x <= box.x + box.width and box.y <= pointer.y <= box.y + box.height
}

// Among the rows a person aims at the spot's rule, and below them at its button.
fn distance_to(spot: Spot, pointer: dragging.Point) -> Int {
  is_among_rows = not is_over("#lead-{spot.lead + 1} footer", pointer)
  aimed_at = if is_among_rows { nearest_on_rule(spot, pointer) } else { middle_of_button(spot) }
  point = aimed_at else return Int.max_value()
  (dx, dy) = (point.x - pointer.x, point.y - pointer.y)
  (dx * dx + dy * dy).to_int_clamped(0, 1_000_000_000)
}

fn middle_of_button(spot: Spot) -> dragging.Point? {
  box = try page.rect("#{spot_id(spot)}")
  dragging.Point { x: box.x + box.width / 2.0, y: box.y + box.height / 2.0 }
}

// The rule that's drawn moves with the preview, so aiming at that would send a held call to and
// fro. This is anywhere from where the point begins to where its rule was before the drag.
fn nearest_on_rule(spot: Spot, pointer: dragging.Point) -> dragging.Point? {
  rows = try page.rect("#lead-{spot.lead + 1} > svg")
  top_row = editor.actual.span_of(spot.lead).first
  start = rows.y + F64((editor.piece.first_row_of(spot) - top_row) * row_height)
  rule = rows.y + F64((editor.piece.takes_effect_at(spot) - top_row) * row_height)
  dragging.Point { ..pointer, y: pointer.y.clamp(start, rule) }
}
