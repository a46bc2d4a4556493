// Going from one piece to another, and passing one on in a link.
import browser
import router
import widgets/toasts
import ../rules/link
import ../rules/piece { Piece }
import ./editor
import ./player
import ./practice

pub fn open(piece: Piece) {
  editor.change_shelf(shelf => shelf.switch_to(piece))
  start_afresh()
}

pub fn discard() {
  editor.change_shelf(shelf => shelf.discard_open())
  start_afresh()
  toasts.show("The piece was deleted. Undo will bring it back, but not after a reload.")
}

fn start_afresh() {
  practice.stop()
  player.reset()
}

pub action copy_link() {
  skip if running

  here = "{window.location.origin}{window.location.pathname}"
  if await Clipboard.write("{here}#{link.fragment_for(editor.piece)}") {
    toasts.show("Copied a link to this piece.", kind: :success)
  } else {
    toasts.show("This browser wouldn't copy the link.", kind: :error)
  }
}

task open_link {
  restart on router.url

  fragment = router.fragment()
  if not link.is_for_a_piece(fragment) { return }
  match link.piece_in(fragment) {
    some(piece) => open(piece)
    none => toasts.show("That link is damaged, so its piece can't be opened.", kind: :error)
  }

  // Otherwise a reload would open the linked piece again, in place of the edited one.
  router.replace("#")
}
