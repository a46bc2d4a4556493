// Going from one piece to another.
import widgets/toasts
import ../rules/piece { Piece }
import ./editor
import ./player
import ./practice

pub fn open(piece: Piece) {
  editor.change_shelf(shelf => shelf.switch_to(piece))
  start_afresh()
}

pub fn discard() {
  editor.change_shelf(shelf => shelf.discard_open())
  start_afresh()
  toasts.show("The piece was deleted. Undo will bring it back.")
}

fn start_afresh() {
  practice.stop()
  player.reset()
}
