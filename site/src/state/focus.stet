// When the focus leaves a half-typed field. A field takes effect as the focus leaves, which can
// move anything on the page. So while one is half typed, a press takes the focus only as it ends,
// when what it acts on is settled.
import browser

// The control that gets the focus when the press ends.
var pressed: Element? = none

fn half_typed_field() -> Element? { document.query_selector("[data-half-typed=true]:focus") }

// For `on.mousedown`, which a tap sends too.
pub fn begin_press(event: PointerEvent) {
  @pressed = none
  if event.button != 0 or half_typed_field() is none { return }
  target = browser.event_of(event.handle)?.target?.as<Element>()
  control = target?.closest("input, textarea, select, button, [tabindex]") else return

  // Another field needs the focus at once, for its caret or its list.
  if control.matches("input, textarea, select") { return }
  event.prevent_default()
  @pressed = control
}

// For `on.mouseup`. The field takes effect before the click does.
pub fn end_press() {
  control = replace(edit @pressed, none) else return
  control.focus(focus_visible: false, prevent_scroll: true)
}

pub fn leave_field() {
  if half_typed_field() is some(field) { field.blur() }
}
