// A person's pieces: the one that's open, and the others, with the most recent first.
import json { Json }
import ./library
import ./piece { Piece }

pub data Shelf is Json { open: Piece, others: List<Piece> = [] }

pub fn Shelf.new() -> Shelf { Shelf { open: library.first_piece() } }

pub fn Shelf.has(self, piece: Piece) -> Bool { @open == piece or @others.has(piece) }

// The piece that was open is put by, unless it's straight from the library and so is there already.
pub fn Shelf.switch_to(edit self, piece: Piece) {
  claim @open == piece

  // Opening a piece never loses someone's work.
  claim @has(old @open) or library.has(old @open)
  claim every other in old @others { @has(other) }

  if @open == piece { return }
  @others.retain(other => other != piece)
  if not library.has(@open) and not @others.has(@open) { @others.insert(0, @open) }
  @open = piece
}

pub fn Shelf.discard_open(edit self) {
  // Deleting a piece deletes no other.
  claim (old @others).is_empty() or [@open] + @others == old @others

  @open = if @others.is_empty() { library.first_piece() } else { @others.remove(0) }
}
