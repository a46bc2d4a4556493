// The practice loop. Its slider is here too, since that edits the range in place.
import widgets/range_slider { Range }
import ../rules/loops { loop_between }
import ../rules/ringing { Span }
import ./editor

pub var is_on = false

// Whether the traced bell is left out, for someone who wants to ring it themselves.
pub var is_bell_silent = false

var range = Range { low: 0, high: 0 }

// An edit can shorten the piece under the range.
pub live span: Span? = if @is_on {
  loop_between(@range.low, @range.high, editor.actual.changes())
} else {
  none
}

pub fn start(from: Int, to: Int) {
  wanted = loop_between(from, to, editor.actual.changes())
  (@range, @is_on) = (Range { low: wanted.first, high: wanted.last }, true)
}

pub fn stop() { (@is_on, @is_bell_silent) = (false, false) }

pub fn silence_bell(is_silent: Bool) { @is_bell_silent = is_silent }

pub view RangeSlider() {
  <range_slider.Slider
    aria-label="Practice loop"
    low_label="Start of the loop"
    high_label="End of the loop"
    max={editor.actual.changes()}
    value={edit @range}
  />
}
