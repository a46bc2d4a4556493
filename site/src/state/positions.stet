// The piece as it's called from the traced bell.
import ../rules/calling { calling_of }
import ../rules/shorthand { piece_typed, write_shorthand }
import ../rules/words { words_of }
import ./editor
import ./player
import ./preview

pub live calling = calling_of(editor.actual, player.bell)
pub live shorthand = write_shorthand(@calling, editor.piece.method.bells)

// These follow a drag, as the timeline does.
pub live shown_words = words_of(preview.shown.piece, player.bell)

pub fn problem_with(text: Str) -> Text? {
  _ = piece_typed(text, editor.piece, player.bell) catch mistake { return mistake.message }
  none
}

pub fn enter(text: Str) {
  piece = piece_typed(text, editor.piece, player.bell)
  editor.change(it => it = copy piece)
}
