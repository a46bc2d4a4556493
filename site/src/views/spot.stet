// The place under a lead where a call can go.
import ../rules/piece { Spot }
import ../state/editor

pub fn spot_id(spot: Spot) -> HtmlName { "spot-{spot.lead + 1}-{spot.point + 1}" }

pub view SpotButton(spot: Spot) {
  live piece = editor.shown.piece
  live call = @piece.call_at(spot)
  live row = @piece.first_row_of(spot)

  <button
    id={spot_id(spot)}
    class="plain spot"
    class.unrung={@row > editor.shown.changes()}
    data-call={@call}
    aria-label="Row {@row}: {@call?.label else "no call"}"
    on.click={editor.change(it => it.cycle(spot))}
    on.keydown={press(spot, event)}
  >
    if @call is some(made) { {made.label} } else { "+" }
  </button>
}

fn press(spot: Spot, event: KeyEvent) {
  if event.ctrl or event.meta or event.alt { return }
  match event.key {
    "ArrowLeft" => nudge(spot, -1)
    "ArrowRight" => nudge(spot, 1)
    "Delete" | "Backspace" => editor.change(it => it.clear(spot))
    else => return
  }

  event.prevent_default()
}

fn nudge(from: Spot, direction: Int) {
  to = editor.piece.next_move(from, direction) else return
  editor.change(it => it.move(from, to))
  Window.focus(spot_id(to))
}
