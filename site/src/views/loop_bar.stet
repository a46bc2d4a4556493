// The controls for the practice loop, which show under the overview while there is one.
import ../rules/ringing { Span }
import ../state/editor
import ../state/player
import ../state/practice
import ./number_field { NumberField }

pub view LoopBar(span: Span) {
  live last_row = editor.actual.changes()

  <section class="loop-bar" aria-label="Practice">
    <practice.RangeSlider/>
    <div class="settings">
      <span>"Loop rows"</span>
      <NumberField
        label="First row"
        number={span.first}
        least={0}
        most={@last_row}
        on.enter={practice.start(value, max(value, span.last))}
      />
      <span>"to"</span>
      <NumberField
        label="Last row"
        number={span.last}
        least={0}
        most={@last_row}
        on.enter={practice.start(min(value, span.first), value)}
      />
      <label>
        <input
          type="checkbox"
          checked={practice.is_bell_silent}
          on.change={practice.silence_bell(checked)}
        />
        "Leave bell {player.bell} silent, to ring it yourself"
      </label>
    </div>
  </section>
}
