// The piece that's being edited.
import ../rules/library
import ../rules/ringing { ring }

pub var piece = library.first_piece()

pub live shown = ring(@piece)

// Both rows of each repeat, each with the number of a row that it's the same as.
pub live twins = {
  var found = Map<Int, Int>()
  for repeat in @shown.repeats {
    found[repeat.again] = repeat.first
    if not found.has(repeat.first) { found[repeat.first] = repeat.again }
  }

  found
}
