// The controls for playback, and the bells, which swing as they strike.
import icons { Icon }
import ../rules/row { symbol }
import ../rules/striking
import ../state/editor
import ../state/player
import ../state/practice
import ./icon_button { IconButton }

pub view Transport() {
  <section class="transport" aria-label="Playback">
    <div class="group">
      <button class="primary play" on.click={player.play_or_pause()}>
        <Icon name={if player.is_playing { icons.pause } else { icons.play }}/>
        if player.is_playing { "Pause" } else { "Play" }
      </button>
      <IconButton label="Back to the start" icon={icons.skip_back} on.click={player.rewind()}/>
      <button class="ghost" aria-pressed={practice.is_on} on.click={player.switch_loop()}>
        <Icon name={icons.repeat}/>
        "Loop"
      </button>
    </div>
    <Bells/>
    <Readout/>
    <label class="pace">
      "Speed"
      <input
        type="range"
        min="15"
        max="120"
        step="5"
        value={player.rows_a_minute}
        on.input={player.set_pace(value)}
      />
    </label>
  </section>
}

view Bells() {
  <div class="bells" role="group" aria-label="Bell to trace">
    for bell in 1..=editor.piece.method.bells {
      <button
        class="plain bell"
        class.sounding={player.sounding == bell}
        aria-label="Trace bell {bell}"
        data-tip="Trace bell {bell}"
        aria-pressed={player.bell == bell}
        on.click={player.follow(bell)}
      >
        <svg
          viewBox="0 0 32 32"
          style.scale="{0.85 + 0.25 * F64(bell) / F64(editor.piece.method.bells)}"
        >
          <circle cx="16" cy="28" r="2.6"/>
          <path d="M13 1h6v3c4 1 5.5 4 6 10s2 9 5 11v2H2v-2c3-2 4.5-5 5-11s2-9 6-10z"/>
          <text x="16" y="21">{symbol(bell)}</text>
        </svg>
      </button>
    }
  </div>
}

view Readout() {
  live place = editor.actual.rows[player.row].place_of(player.bell)

  <div class="readout">
    <div>
      <strong id="position">"Row {player.row} of {editor.actual.changes()}"</strong>
      <small id="place">"Bell {player.bell} in place {@place + 1}"</small>
    </div>
    if player.is_playing {
      if striking.call_in_the_air(editor.actual, player.row) is some(call) {
        <q data-call={call}>"{call.label}!"</q>
      } else if player.row >= editor.actual.changes() - 1
          and editor.actual.comes_home()
          and not practice.is_on {
        <q>"That's all!"</q>
      }
    }
  </div>
}
