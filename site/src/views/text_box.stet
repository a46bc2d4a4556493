// Every text field is built on one of these, which ties it to its draft. A bare `<input>` would
// break Ctrl+Z, and the press that leaves it. They send `on.finish` on Enter and when the focus
// leaves, and what's then done with the text is up to the field.
//
// There are two only because a view can pass its spare attributes to just one kind of element.
import ../state/typing

pub view TextBox(draft: typing.draft, on.finish, ...input) {
  <input
    value={draft.shown}
    data-half-typed={draft.is_half_typed}
    on.beforeinput={draft.limit_browser_undo(event.handle)}
    on.input={draft.set(value)}
    on.keydown={draft.route_undo_keys(event)}
    on.blur={on.finish()}
    on.change={on.finish()}
    ...
  />
}

// Its text wraps, but Enter still finishes it.
pub view WrappingTextBox(draft: typing.draft, on.finish, ...textarea) {
  <textarea
    value={draft.shown}
    data-half-typed={draft.is_half_typed}
    on.beforeinput={draft.limit_browser_undo(event.handle)}
    on.input={draft.set(value)}
    on.keydown={draft.route_undo_keys(event)}
    on.blur={on.finish()}
    on.keydown.enter.prevent={on.finish()}
    enterkeyhint="done"
    ...
  ></textarea>
}
