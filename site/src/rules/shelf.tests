import ./sketches { Sketch }

test "a shelf of any pieces is read back as it was saved" (open: Sketch, others: [Sketch; 2]) {
  shelf = Shelf { open: open.piece(), others: others.map(it => it.small_piece()) }
  expect json.decode<Shelf>(json.encode(shelf)) == shelf
}
