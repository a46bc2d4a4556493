import widgets/toasts
import ../state/typing
import ./text_box { TextBox }

// A field for a whole number, which takes effect on Enter or when the focus leaves. It goes back to
// the number that's in force if what was typed is refused. `on.confirm` follows `on.enter` if it
// was Enter or Tab that ended the typing, and so the person isn't aiming at anything.
pub view NumberField(label: Str, number: Int, least: Int, most: Int, on.enter: Int, on.confirm) {
  live draft = typing.draft("{number}")

  fn finish(is_by_key: Bool = false) {
    text = @draft.finish() else return
    if text.trim().to_int() is some(wanted) and least <= wanted <= most {
      on.enter(wanted)
      if is_by_key { on.confirm() }
    } else {
      toasts.show("{label} has to be a number from {least} to {most}.", kind: :warning)
    }
  }

  <TextBox
    class="number"
    inputmode="numeric"
    aria-label={label}
    draft={@draft}
    on.keydown={if event.key is "Enter" | "Tab" { finish(is_by_key: true) }}
    on.finish={finish()}
  />
}
