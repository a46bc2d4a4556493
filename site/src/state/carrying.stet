// Dragging a call. The piece isn't changed until the drop, so there's nothing for a cancel to undo.
import page
import extra/sortable/dragging
import ../rules/method { Call }
import ../rules/piece { Piece, Spot }
import ./editor

// A call that's being dragged. One that came from the tray has no spot.
pub data Held { call: Call, from: Spot? = none }

pub type Target = spot(Spot) | tray

pub var held: Held? = none
pub var target: Target? = none

pub live drag = dragging.drag<Held>(
  on.lift: @held = value,
  on.follow: aim(),
  on.drop: put_down(),
  on.cancel: let_go(),
)

pub fn can_land_on(spot: Spot) -> Bool {
  carried = @held else return false
  if carried.from is some(from) {
    editor.piece.can_move(from, spot)
  } else {
    editor.piece.allows(spot, carried.call)
  }
}

fn Held.land(self, edit piece: Piece, target: Target) {
  match (target, @from) {
    (:spot(to), some(from)) => piece.move(from, to)
    (:spot(to), none) => piece.place(to, @call)
    (:tray, some(from)) => piece.clear(from)
    (:tray, none) => {}
  }
}

// The piece as it would be after a drop, which the page shows meanwhile.
fn outcome() -> Piece? {
  var piece = copy editor.piece
  (try @held).land(edit piece, try @target)
  piece
}

pub fn aim() {
  found = target_at(@drag.pointer)
  if found == @target { return }
  @target = found
  editor.try_out(outcome())
}

fn put_down() {
  if outcome() is some(piece) { editor.change(it => it = copy piece) }
  let_go()
}

pub fn cancel() {
  @drag.stop()
  let_go()
}

fn let_go() {
  (@held, @target) = (none, none)
  editor.try_out(none)
}

pub fn spot_id(spot: Spot) -> HtmlName { "spot-{spot.lead + 1}-{spot.point + 1}" }

pub fn rule_id(spot: Spot) -> HtmlName { "rule-{spot.lead + 1}-{spot.point + 1}" }

// Anywhere over a lead will do, and the call snaps to the nearest spot in it that allows it.
fn target_at(pointer: dragging.Point) -> Target? {
  if is_over("#tray", pointer) { return :tray }
  if not is_over("#timeline", pointer) { return none }
  track = try page.rect("#leads")
  across = (pointer.x - track.x) / track.width * F64(editor.piece.leads)
  spots = editor.piece.spots_in(try across.floor().to_int()).filter(spot => can_land_on(spot))
  :spot(try spots.min_by(spot => distance_to(spot, pointer)))
}

fn is_over(selector: Str, pointer: dragging.Point) -> Bool {
  box = page.rect(selector) else return false
  box.x <= pointer.x <= box.x + box.width and box.y <= pointer.y <= box.y + box.height
}

// Among the rows a person aims at the spot's rule, and below them at its button.
fn distance_to(spot: Spot, pointer: dragging.Point) -> Int {
  is_among_rows = not is_over("#lead-{spot.lead + 1} footer", pointer)
  id = if is_among_rows { rule_id(spot) } else { spot_id(spot) }
  box = page.rect("#{id}") else return Int.max_value()
  (dx, dy) = (box.x + box.width / 2.0 - pointer.x, box.y + box.height / 2.0 - pointer.y)
  (dx * dx + dy * dy).to_int_clamped(0, 1_000_000_000)
}
