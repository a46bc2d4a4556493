// A preview is a piece that the page shows in place of the real one, to say what a drop or an
// ending would give. Only this file starts or ends one. The others tell `note` what has happened.
import ../rules/piece { Piece }
import ../rules/ringing { ring }
import ./carrying
import ./editor

pub type Happening =
  // A carried call has a new target, with what a drop there would give, if it can be dropped there.
  | call_aimed(Piece?)
  | call_let_go
  | moved_on_ending(Piece)
  | left_ending
  | panel_chosen

// It lasts for one revision of the piece, so any edit, Undo or Redo ends it, even another tab's.
data Preview { piece: Piece, revision: Int }

var latest: Preview? = none

live current: Piece? = if @latest?.revision == editor.revision { @latest?.piece } else { none }

pub live is_on = @current is not none

// What the verdict, the overview and the timeline draw.
pub live shown = if @current is some(piece) { ring(piece) } else { editor.actual }

// Both rows of each repeat, each with the number of a row that it's the same as.
pub live twins = {
  var found = Map<Int, Int>()
  for repeat in @shown.repeats {
    found[repeat.again] = repeat.first
    if not found.has(repeat.first) { found[repeat.first] = repeat.again }
  }

  found
}

pub fn note(take happening: Happening) {
  match take happening {
    :call_aimed(some(outcome)) => show(outcome)
    :call_aimed(none) | :call_let_go => @latest = none
    // While a call is carried, the endings have no say.
    :moved_on_ending(piece) => if carrying.held is none and @current != piece { show(piece) }
    :left_ending => if carrying.held is none { @latest = none }
    // An ending that's removed from under the pointer never hears the pointer leave.
    :panel_chosen => @latest = none
  }
}

fn show(take piece: Piece) { @latest = Preview { piece, revision: editor.revision } }
