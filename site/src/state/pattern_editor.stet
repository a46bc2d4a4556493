// Makes the edits to the open piece's pattern, and says how many calls each one drops.
import widgets/toasts
import ../rules/change { Change }
import ../rules/method { Call, longest_lead }
import ../rules/pattern_edit { calls_lost, with_method }
import ../rules/piece { Piece }
import ../rules/reshaping { Reshaped, with_change }
import ./editor

// Presses that have followed one another on one version of a change, and the piece before them.
// `revision` is the editor's after the last of them, so any other edit ends the run.
data Run { index: Int, version: Call?, revision: Int, before: Piece }

var run: Run? = none

pub fn reshape(reshaped: Reshaped?) {
  wanted = reshaped else return toasts.show("A lead has from 1 to {longest_lead} changes.")
  put_in_force(with_method(editor.piece, wanted))
}

// A press is made on the piece as it was before its run, so that nothing is lost by what the run
// passed through. It's still a step of its own for Undo.
pub fn press(index: Int, version: Call?, change: Change) {
  before = if @run is some(last)
      and (last.index, last.version, last.revision) == (index, version, editor.revision) {
    copy last.before
  } else {
    copy editor.piece
  }

  edited = with_change(before.method, index, version, change)
    else panic("a run keeps the lead's length and its bells")
  put_in_force(with_method(before, edited))
  @run = Run { index, version, revision: editor.revision, before }
}

fn put_in_force(piece: Piece) {
  lost = calls_lost(editor.piece, piece)
  editor.change(it => it = copy piece)
  if lost > 0 {
    toasts.show(
      "That left no place for {lost.with_noun("call", "calls")}. Undo will put things back."
    )
  }
}
