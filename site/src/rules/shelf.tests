import ./library { called, courses, examples }
import ./sketches { Sketch }

test "a shelf of any pieces is read back as it was saved" (open: Sketch, others: [Sketch; 2]) {
  shelf = Shelf { open: open.piece(), others: others.map(it => it.small_piece()) }
  expect json.decode<Shelf>(json.encode(shelf)) == shelf
}

test "a piece from the library is put by once anything in it has been edited" {
  original = examples[each(0..examples.size)]
  var retitled = copy original, longer = copy original, recalled = copy original
  retitled.title = "Mine"
  longer.set_leads(original.leads + 1)
  recalled.cycle(original.spots_in(0)[0])
  for (open, others) in [(original, 0), (retitled, 1), (longer, 1), (recalled, 1)] {
    var shelf = Shelf { open }
    shelf.switch_to(courses[0])
    expect shelf.others == List.filled(others, open)
  }
}

test "deleting a piece opens the most recent of the others" {
  pieces = ["B", "S", "BS"].map(calls => called("Plain Bob Minor", calls))
  var shelf = Shelf()
  for piece in pieces { shelf.switch_to(piece) }
  shelf.switch_to(pieces[2])
  shelf.discard_open()
  expect shelf == Shelf { open: pieces[1], others: [pieces[0]] }
}
