// Draws one lead as ringers' books do, with its rows running down and a line through one bell.
import ../rules/ringing { Ringing, Span }
import ../state/carrying
import ../state/editor
import ../state/player
import ../state/practice
import ../state/preview
import ../state/viewport { margin, place_width, row_height }

fn x_of(place: Int) -> Int { margin + place * place_width + place_width / 2 }

fn y_of(line: Int) -> Int { line * row_height + row_height / 2 }

fn path_of(ringing: Ringing, bell: Int, span: Span) -> Text {
  var points = List<Text>()
  for line, row in ringing.rows[span.first..span.last + 1] {
    points.push("{x_of(row.place_of(bell))} {y_of(line)}")
  }

  "M{points.join("L")}"
}

pub view LeadRows(lead: Int) {
  live method = preview.shown.piece.method
  live span = preview.shown.span_of(lead)
  live rung_to = player.row.clamp(@span.first, @span.last)
  live width = viewport.lead_width
  live height = (@method.steps.size + 1) * row_height

  <svg width={@width} height={@height} viewBox="0 0 {@width} {@height}">
    <path class="treble" d={path_of(preview.shown, 1, @span)}/>
    if carrying.held is not none and lead < editor.piece.leads {
      <path class="former" d={path_of(editor.actual, player.bell, editor.actual.span_of(lead))}/>
    }
    <path class="trace" d={path_of(preview.shown, player.bell, @span)}/>
    if @rung_to > @span.first {
      <path class="rung" d={path_of(preview.shown, player.bell, Span { ..@span, last: @rung_to })}/>
    }
    if @span.has(player.row) and preview.shown.lead_of(player.row) == lead {
      place = preview.shown.rows[player.row].place_of(player.bell)
      <circle class="tracer" cx={x_of(place)} cy={y_of(player.row - @span.first)} r="8.5"/>
    }
    for spot in preview.shown.piece.spots_in(lead) key spot.point {
      y = (preview.shown.piece.takes_effect_at(spot) - @span.first) * row_height
      <line
        id="rule-{spot.lead + 1}-{spot.point + 1}"
        data-call={preview.shown.piece.call_at(spot)}
        x1="6"
        x2={@width - 6}
        y1={y}
        y2={y}
      />
    }
    for number in @span.first..=@span.last {
      <RowLine number={number} line={number - @span.first} width={@width}/>
    }
  </svg>
}

// Each lead after the first starts with a faint copy of the row that the one before it ended on.
view RowLine(number: Int, line: Int, width: Int) {
  live row = preview.shown.rows[number]
  live is_carried = line == 0 and number > 0
  live twin = if @is_carried { none } else { copy preview.twins.get(number) }
  live is_home = number == preview.shown.changes() and preview.shown.comes_home()

  <g
    class="line"
    role="presentation"
    class.carried={@is_carried}
    class.repeated={@twin is not none}
    class.home={@is_home}
    class.current={number == player.row and not @is_carried}
    class.looped={practice.span is some(span) and span.has(number) and not @is_carried}
    on.click={player.pick_row(number, event.shift)}
    id={if @is_carried { none } else { some("row-{number}") }}
    transform="translate(0 {line * row_height})"
  >
    <rect x="2" y="0.5" width={width - 4} height={row_height - 1} rx="4"/>
    <text class="count" x={margin - 3} y="13.5">"{number}"</text>
    <text
      class="bells"
      x={List.filled_by(@row.bells.size, place => "{x_of(place)}").join(" ")}
      y="14.5"
    >
      {@row.text()}
    </text>
    if @twin is some(other) {
      <text class="twin" x={width - margin} y="13.5">"={other}"</text>
    }
  </g>
}
