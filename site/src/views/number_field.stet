import widgets/toasts
import ../state/typing

// A field for a whole number, which takes effect on Enter or when the focus leaves. It goes back to
// the number that's in force if what was typed is refused.
pub view NumberField(label: Str, number: Int, least: Int, most: Int, on.enter: Int) {
  live draft = typing.draft("{number}")

  fn finish() {
    text = @draft.finish() else return
    if text.trim().to_int() is some(wanted) and least <= wanted <= most {
      on.enter(wanted)
    } else {
      toasts.show("{label} has to be a number from {least} to {most}.", kind: :warning)
    }
  }

  <input
    inputmode="numeric"
    aria-label={label}
    value={@draft.shown}
    on.beforeinput={@draft.screen(event.handle)}
    on.input={@draft.set(value)}
    on.keydown={@draft.press(event)}
    on.change={finish()}
    on.keydown.enter={finish()}
    on.blur={finish()}
  />
}
