// Text that has been typed in a field, but not yet entered.
import browser
import ./commands
import ./editor

// Every text field has one of these, which it gives to its TextBox. `text` is what's in force.
pub helper draft(text: Str) {
  var typed: Text? = none

  // Whether the last thing to change the field's text was the browser's own Undo.
  var was_undone = false

  pub live shown = @typed else "{text}"
  pub live is_half_typed = @shown != text

  // Typing that has all been taken back can be put back, unless the page has a step to redo.
  live can_retype = @is_half_typed or (@was_undone and not editor.can_redo)

  pub fn set(value: Str) {
    @typed = if @was_undone and value == text { none } else { "{value}" }
  }

  // Gives up what was typed, if anything was, and goes back to the text that's in force.
  pub fn finish() -> Text? {
    @was_undone = false
    replace(edit @typed, none)
  }

  pub fn clear() { _ = finish() }

  // For `on.keydown`. The keys for Undo and Redo go either to the text or to the page.
  pub fn route_undo_keys(event: KeyEvent) {
    if not commands.is_undo_or_redo(event) { return }
    is_for_the_text = if event.shift { @can_retype } else { @is_half_typed }
    if is_for_the_text { event.stop_propagation() } else { clear() }
  }

  // For `on.beforeinput`. The browser's own Undo remembers text from before it was entered, and can
  // be reached from its menus or from outside the field. That text would pass for the old piece.
  pub fn limit_browser_undo(handle: EventHandle) {
    input = browser.event_of(handle)?.as<InputEvent>() else return
    is_allowed = match input.input_type {
      "historyUndo" => @is_half_typed
      "historyRedo" => @can_retype
      else => true
    }

    if is_allowed {
      @was_undone = input.input_type == "historyUndo"
    } else {
      input.prevent_default()
    }
  }
}
