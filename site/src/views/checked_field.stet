// A text field that takes effect on Enter or when the focus leaves. If `problem_with` objects, the
// text stays for the person to mend, with the reason under it, until they press Escape.
// It also gives way when `text` or `revision` changes.
pub view CheckedField(
  label: Str,
  text: Str,
  problem_with: fn(Text) -> Text?,
  revision: Int = 0,
  wraps: Bool = false,
  on.enter: Text,
) {
  var typed: Text? = none
  var problem: Text? = none

  task give_way_to_other_edits {
    restart on text, revision

    start_over()
  }

  fn start_over() { (@typed, @problem) = (none, none) }

  fn finish() {
    entered = copy (@typed else return)
    @problem = problem_with(entered)
    if @problem is none {
      start_over()
      on.enter(entered)
    }
  }

  <div class="field">
    if wraps {
      <textarea
        aria-label={label}
        aria-invalid={@problem is not none}
        spellcheck="false"
        autocomplete="off"
        enterkeyhint="done"
        value={@typed else "{text}"}
        on.input={@typed = value}
        on.keydown.enter.prevent={finish()}
        on.blur={finish()}
        on.keydown.escape={start_over()}
      ></textarea>
    } else {
      <input
        aria-label={label}
        aria-invalid={@problem is not none}
        spellcheck="false"
        autocomplete="off"
        value={@typed else "{text}"}
        on.input={@typed = value}
        on.change={finish()}
        on.blur={finish()}
        on.keydown.escape={start_over()}
      />
    }
    if @problem is some(message) { <small role="alert">{message}</small> }
  </div>
}
