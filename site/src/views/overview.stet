// The whole piece in one strip: the bells' paths, the calls, and an arch between each two rows that
// are the same. The drawing's x is the number of the row.
import ../rules/ringing { Ringing }
import ../state/editor
import ../state/layout
import ../state/player
import ../state/practice
import ../state/preview
import ./steady_section { SteadySection }
import ./swaps { hue_of }

const height = 112
const arches_base = 36
const first_place = 42
const last_place = 104

// Past these, more detail would only be a blur.
const most_braided_rows = 400
const most_points = 1200
const most_arches = 150
const most_lettered_leads = 48

fn thread(ringing: Ringing, bell: Int) -> Text {
  var points = List<Text>()
  for number in 0..ringing.rows.size by ringing.rows.size.ceil_div(most_points) {
    place = ringing.rows[number].place_of(bell)
    y = first_place + place * (last_place - first_place) / (ringing.piece.method.bells - 1)
    points.push("{number} {y}")
  }

  "M{points.join("L")}"
}

fn arches(ringing: Ringing) -> Text {
  var path = ""
  for index in 0..ringing.repeats.size by max(1, ringing.repeats.size.ceil_div(most_arches)) {
    (first, again) = (ringing.repeats[index].first, ringing.repeats[index].again)
    path.add("M{first} {arches_base}C{first} -6 {again} -6 {again} {arches_base}")
  }

  path
}

fn percent_at(row: Int) -> F64 { 100.0 * F64(row) / F64(preview.shown.changes()) }

fn row_under(event: PointerEvent) -> Int {
  last = preview.shown.changes()
  (event.x / event.width * F64(last)).round().to_int_clamped(0, last)
}

fn steer(event: KeyEvent) {
  lead = editor.piece.method.steps.size
  row = match event.key {
    "ArrowLeft" => player.row - 1
    "ArrowRight" => player.row + 1
    "PageUp" => player.row - lead
    "PageDown" => player.row + lead
    "Home" => 0
    "End" => editor.actual.changes()
    else => return
  }

  event.prevent_default()
  player.cue(row.clamp(0, editor.actual.changes()))
}

pub view Overview() {
  live ringing = preview.shown
  live bells = @ringing.piece.method.bells
  live playhead = min(player.row, @ringing.changes())

  <SteadySection
    class="overview"
    aria-label="Overview"
    frozen_height={layout.frozen?.overview_height}
  >
    <svg
      viewBox="0 0 {@ringing.changes()} {height}"
      preserveAspectRatio="none"
      role="slider"
      tabindex="0"
      aria-label="Playhead"
      aria-valuemin="0"
      aria-valuemax={@ringing.changes()}
      aria-valuenow={@playhead}
      on.keydown={steer(event)}
      class.dense={@ringing.rows.size > most_braided_rows}
      on.click={player.pick_row(row_under(event), event.shift)}
    >
      if practice.span is some(span) {
        last = min(span.last, @ringing.changes())
        <rect class="loop" x={span.first} width={max(0, last - span.first)} height={height}/>
      }
      <path class="arches" d={arches(@ringing)}/>
      if @ringing.is_approved() {
        <path
          class="homecoming"
          d="M0 {arches_base}C0 -6 {@ringing.changes()} -6 {@ringing.changes()} {arches_base}"
        />
      }
      if @ringing.rows.size <= most_braided_rows {
        for bell in 1..=@bells {
          <path
            class="thread"
            stroke="oklch(0.76 0.14 {hue_of(bell, @bells)})"
            d={thread(@ringing, bell)}
          />
        }
      }
      <path class="followed" d={thread(@ringing, player.bell)}/>
      <line class="playhead" x1={@playhead} x2={@playhead} y1="0" y2={height}/>
    </svg>
    <div class="marks" aria-hidden="true">
      for spot, call in @ringing.piece.calls key spot {
        if @ringing.is_faded(spot) { continue }
        row = @ringing.piece.takes_effect_at(spot)
        <i data-call={call} style.left="{percent_at(row)}%">
          if @ringing.piece.leads <= most_lettered_leads { {call.letter} }
        </i>
      }
    </div>
  </SteadySection>
}
