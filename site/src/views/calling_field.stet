// The calling by position, to read or to type over. It's under the timeline, so that the calls stay
// where they are when it grows.
import ../state/editor
import ../state/player
import ../state/positions
import ./checked_field { CheckedField }

pub view CallingField() {
  <div class="calling" role="group" aria-labelledby="calling-label">
    <span id="calling-label"><b>"Calling"</b> " from bell {player.bell}"</span>
    <CheckedField
      key={player.bell}
      label="Calling"
      text={positions.shorthand}
      problem_with={text => positions.problem_with(text)}
      revision={editor.revision}
      wraps={true}
      on.enter={positions.enter(value)}
    />
  </div>
}
