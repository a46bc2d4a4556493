// The keyboard shortcuts, and whether the guide that lists them is open.
import widgets/shortcuts { Command }
import ./carrying
import ./editor
import ./player

const undo_keys: shortcuts.Keys = "mod+z"
const redo_keys: shortcuts.Keys = "mod+shift+z"

pub type Shortcut = play | switch_loop | undo | redo | guide

pub const commands = [
  Command { id: Shortcut.play, label: "Play or pause", keys: "p" },
  Command { id: Shortcut.switch_loop, label: "Start or stop looping", keys: "l" },
  Command { id: Shortcut.undo, label: "Undo", keys: undo_keys },
  Command { id: Shortcut.redo, label: "Redo", keys: redo_keys },
  Command { id: Shortcut.guide, label: "Open this guide", keys: "?" },
]

pub var is_guide_open = false
var listener = shortcuts.Listener()

pub fn show_guide(is_open: Bool) { @is_guide_open = is_open }

pub fn is_undo_or_redo(event: KeyEvent) -> Bool {
  shortcuts.keys_of(event) is some(keys) and (keys == undo_keys or keys == redo_keys)
}

pub fn press(event: KeyEvent) {
  // During a drag, the only key is the one that cancels it.
  if carrying.held is not none {
    if event.key == "Escape" { carrying.cancel() }
    return
  }

  // A field that wants Undo or Redo for its own text doesn't let the key get this far.
  in_text_field = event.in_text_field and not is_undo_or_redo(event)
  shortcut = @listener.press(KeyEvent { ..event, in_text_field }, commands) else return
  match shortcut {
    :play => player.play_or_pause()
    :switch_loop => player.switch_loop()
    :undo => editor.go_back()
    :redo => editor.go_forward()
    :guide => show_guide(true)
  }
}
