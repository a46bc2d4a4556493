// The piece that's being edited.
import extra/undo
import ../rules/library
import ../rules/piece { Piece }
import ../rules/ringing { ring }

pub var piece = library.first_piece()
var history = undo.History<Piece>.new()

pub live can_undo = @history.can_undo()
pub live can_redo = @history.can_redo()

// A piece that's shown in the real one's place for the moment, as during a drag.
pub var trial: Piece? = none

pub live actual = ring(@piece)
pub live shown = if @trial is some(tried) { ring(tried) } else { @actual }

// Both rows of each repeat, each with the number of a row that it's the same as.
pub live twins = {
  var found = Map<Int, Int>()
  for repeat in @shown.repeats {
    found[repeat.again] = repeat.first
    if not found.has(repeat.first) { found[repeat.first] = repeat.again }
  }

  found
}

// Makes an edit, as one step for Undo.
pub fn change(make_change: fn(edit Piece)) {
  var edited = copy @piece
  make_change(edit edited)
  @trial = none
  if edited != @piece { @history.record(replace(edit @piece, edited)) }
}

pub fn try_out(piece: Piece?) { @trial = piece }

pub fn go_back() {
  @trial = none
  @history.undo(edit @piece)
}

pub fn go_forward() {
  @trial = none
  @history.redo(edit @piece)
}
