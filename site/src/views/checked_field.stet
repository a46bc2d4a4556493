import ../state/typing

// A text field that takes effect on Enter or when the focus leaves. If `problem_with` objects, the
// text stays for the person to mend, with the reason under it, until they press Escape.
// It also gives way when `text` or `revision` changes.
pub view CheckedField(
  label: Str,
  text: Str,
  problem_with: fn(Text) -> Text?,
  revision: Int = 0,
  wraps: Bool = false,
  on.enter: Text,
) {
  live draft = typing.draft(text)
  var problem: Text? = none

  task give_way_to_other_edits {
    restart on text, revision

    start_over()
  }

  task forget_a_problem_that_was_taken_back {
    run while not @draft.is_half_typed

    @problem = none
  }

  fn start_over() {
    @draft.clear()
    @problem = none
  }

  fn finish() {
    entered = @draft.finish() else return
    @problem = problem_with(entered)
    if @problem is none { on.enter(entered) } else { @draft.set(entered) }
  }

  <div class="field">
    if wraps {
      <textarea
        aria-label={label}
        aria-invalid={@problem is not none}
        spellcheck="false"
        autocomplete="off"
        enterkeyhint="done"
        value={@draft.shown}
        data-half-typed={@draft.is_half_typed}
        on.beforeinput={@draft.limit_browser_undo(event.handle)}
        on.input={@draft.set(value)}
        on.keydown={@draft.route_undo_keys(event)}
        on.keydown.enter.prevent={finish()}
        on.blur={finish()}
        on.keydown.escape={start_over()}
      ></textarea>
    } else {
      <input
        aria-label={label}
        aria-invalid={@problem is not none}
        spellcheck="false"
        autocomplete="off"
        value={@draft.shown}
        data-half-typed={@draft.is_half_typed}
        on.beforeinput={@draft.limit_browser_undo(event.handle)}
        on.input={@draft.set(value)}
        on.keydown={@draft.route_undo_keys(event)}
        on.change={finish()}
        on.blur={finish()}
        on.keydown.escape={start_over()}
      />
    }
    if @problem is some(message) { <small role="alert">{message}</small> }
  </div>
}
