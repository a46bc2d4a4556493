// The place under a lead where a call can go.
import ../rules/piece { Spot }
import ../state/carrying { Held, spot_id }
import ../state/editor
import ../state/positions
import ../state/preview

pub view SpotButton(spot: Spot) {
  live piece = preview.shown.piece
  live call = @piece.call_at(spot)
  live row = @piece.first_row_of(spot)
  live is_faded = preview.shown.is_faded(spot)
  live position = if @is_faded {
    none
  } else {
    positions.shown_words.get(spot)?.position.text(@piece.method.bells)
  }

  <button
    id={spot_id(spot)}
    class="plain spot"
    class.unrung={@is_faded}
    class.open={carrying.can_land_on(spot)}
    class.aimed={carrying.target == :spot(spot)}
    data-call={@call}
    aria-label="Row {@row}: {@call?.label else "no call"}"
    aria-description={@position.map(name => "Position {name}")}
    on.pointerdown={
      if @call is some(call) {
        carrying.drag.begin(Held { call, from: spot }, event.handle, on_handle: true)
      }
    }
    on.click={if carrying.held is none { editor.change(it => it.cycle(spot)) }}
    on.keydown={press(spot, event)}
  >
    if @call is some(made) { {made.label} } else { "+" }
    if @position is some(name) { " " <b class="position">{name}</b> }
  </button>
}

fn press(spot: Spot, event: KeyEvent) {
  if event.ctrl or event.meta or event.alt or carrying.held is not none { return }
  match event.key {
    "ArrowLeft" => nudge(spot, -1)
    "ArrowRight" => nudge(spot, 1)
    "Delete" | "Backspace" => editor.change(it => it.clear(spot))
    else => return
  }

  event.prevent_default()
}

fn nudge(from: Spot, direction: Int) {
  to = editor.piece.next_move(from, direction) else return
  editor.change(it => it.move(from, to))
  Window.focus(spot_id(to))
}
