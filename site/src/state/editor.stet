// The piece that's being edited, which is saved in the browser along with the person's others.
import storage
import extra/undo
import ../rules/piece { Piece }
import ../rules/ringing { ring }
import ../rules/shelf { Shelf }

live store = storage.slot("pieces", Shelf(), on.outside_change: forget_history())
var history = undo.History<Shelf>.new(max_steps: 200)

// Goes up with every edit, Undo, Redo and piece that's opened, in this tab or another. That ends a
// preview, a run of presses on the pattern, and the mending of a refused calling.
pub var revision = 0

pub live piece = @store.value.open
pub live others = @store.value.others
pub live is_save_unreadable = @store.is_unreadable
pub live can_undo = @history.can_undo()
pub live can_redo = @history.can_redo()

pub live actual = ring(@piece)

// Makes an edit, as one step for Undo.
pub fn change(make_change: fn(edit Piece)) { change_shelf(shelf => make_change(edit shelf.open)) }

pub fn change_shelf(make_change: fn(edit Shelf)) {
  var shelf = copy @store.value
  make_change(edit shelf)
  if shelf != @store.value { @history.record(@store.value) }
  save(shelf)
}

pub fn go_back() {
  var shelf = copy @store.value
  if @history.undo(edit shelf) { save(shelf) }
}

pub fn go_forward() {
  var shelf = copy @store.value
  if @history.redo(edit shelf) { save(shelf) }
}

fn save(shelf: Shelf) {
  @revision += 1
  if shelf != @store.value { @store.set(shelf) }
}

// After another tab has saved, Undo here would erase its work.
fn forget_history() {
  @revision += 1
  @history.clear()
}
