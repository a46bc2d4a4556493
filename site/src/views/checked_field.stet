import ../state/typing
import ./text_box { TextBox, WrappingTextBox }

// A text field that takes effect on Enter or when the focus leaves. If `problem_with` objects, the
// text stays for the person to mend, with the reason under it, until they press Escape.
// It also gives way when `text` or `revision` changes.
pub view CheckedField(
  label: Str,
  text: Str,
  problem_with: fn(Text) -> Text?,
  revision: Int = 0,
  wraps: Bool = false,
  on.enter: Text,
) {
  live draft = typing.draft(text)
  var problem: Text? = none

  task give_way_to_other_edits {
    restart on text, revision

    start_over()
  }

  task forget_a_problem_that_was_taken_back {
    run while not @draft.is_half_typed

    @problem = none
  }

  fn start_over() {
    @draft.clear()
    @problem = none
  }

  fn finish() {
    entered = @draft.finish() else return
    @problem = problem_with(entered)
    if @problem is none { on.enter(entered) } else { @draft.set(entered) }
  }

  <div class="field" on.keydown.escape={start_over()}>
    if wraps {
      <WrappingTextBox
        aria-label={label}
        aria-invalid={@problem is not none}
        spellcheck="false"
        autocomplete="off"
        draft={@draft}
        on.finish={finish()}
      />
    } else {
      <TextBox
        aria-label={label}
        aria-invalid={@problem is not none}
        spellcheck="false"
        autocomplete="off"
        draft={@draft}
        on.finish={finish()}
      />
    }
    if @problem is some(message) { <small role="alert">{message}</small> }
  </div>
}
