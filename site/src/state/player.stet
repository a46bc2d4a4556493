// Playback, which rings the piece as it stands and so follows edits while it plays.
import ../rules/loops { Pull, next_pull, row_to_start_from }
import ../rules/striking { Stroke, stroke_of }
import ./carrying
import ./editor
import ./practice
import ./preview
import ./speaker { Speaker }
import ./viewport

// Each blow is handed to the speaker this far ahead, so that a late timer doesn't upset the beat.
const head_start = 60ms

pub var is_playing = false
pub var rows_a_minute = 40

// The bell that struck last.
pub var sounding: Int? = none

var cued_row = 0
var chosen_bell: Int? = none

// An edit can take away the row or the bell that was chosen.
pub live row = min(@cued_row, editor.actual.changes())
pub live bell = min(@chosen_bell else editor.piece.method.bells, editor.piece.method.bells)

// Counts the times that a person has moved the playhead, since the row then starts afresh.
var cues = 0

pub fn follow(bell: Int) { @chosen_bell = bell }

pub fn set_pace(rows_a_minute: Int) { @rows_a_minute = rows_a_minute }

// During playback, the playhead can't be moved out of a loop.
pub fn cue(row: Int) {
  @cued_row = if @is_playing { row_to_start_from(row, practice.span) } else { row }
  @cues += 1
  viewport.reveal_row(@row)
}

pub fn play_or_pause() {
  if @is_playing { return pause() }
  Speaker.wake()
  @is_playing = true
  is_over = not practice.is_on and @row == editor.actual.changes()
  cue(if is_over { 0 } else { @row })
}

pub fn rewind() { cue(practice.span?.first else 0) }

pub fn loop_lead(lead: Int) {
  span = editor.actual.span_of(lead)
  practice.start(span.first, span.last)
  cue(span.first)
}

// A new loop begins as the lead that the playhead is in.
pub fn switch_loop() {
  if practice.is_on { practice.stop() } else { loop_lead(editor.actual.lead_of(@row)) }
}

// A plain click on a row moves the playhead there, and a shift-click loops from the playhead to it.
pub fn pick_row(row: Int, extends: Bool) {
  if extends { practice.start(@row, row) } else { cue(row) }
}

pub fn reset() {
  pause()
  @chosen_bell = none
  cue(0)
}

fn pause() { (@is_playing, @sounding) = (false, none) }

task play {
  run while @is_playing
  restart on @cues

  var due = Clock.monotonic(), stroke = stroke_of(@row)
  loop {
    await ring_row(stroke, edit due)
    next = next_pull(Pull { row: @row, stroke }, editor.actual.changes(), practice.span)
      else return pause()
    stroke = next.stroke
    move_on(next.row)
  }
}

fn ring_row(stroke: Stroke, edit due: MonotonicTime) {
  bells = editor.piece.method.bells
  blows = striking.blows_of(editor.actual.rows[@row])
  for place, bell in blows {
    // After a long stall, carry on from now and don't rush to catch up.
    now = Clock.monotonic()
    if now - due > head_start { due = now }
    if not (practice.is_bell_silent and bell == @bell) {
      Speaker.strike(striking.frequency_of(bell, bells), head_start - (now - due))
    }

    @sounding = bell
    beats = if place == blows.size - 1 and stroke == :back { 2 } else { 1 }
    due += 1m * beats / (@rows_a_minute * blows.size)
    await sleep(due - now)
  }
}

// The timeline keeps up with the playhead, unless the person has scrolled off to look elsewhere,
// or is aiming at something.
fn move_on(row: Int) {
  is_watched = viewport.shows_row(@row)
  @cued_row = row
  if is_watched and not preview.is_on and carrying.held is none { viewport.reveal_row(row) }
}
