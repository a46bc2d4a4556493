// A row is one sounding of all the bells. Bell 1 is the highest, which ringers call the treble.
import ./change { BellCount, Change, fewest_bells, most_bells }

// Ringers write every bell as one character, so ten, eleven and twelve are 0, E and T.
pub const symbols = "1234567890ET"

pub type Row { pub readonly bells: List<Int> }
  claim fewest_bells <= @bells.size <= most_bells
  // Every row has each bell exactly once.
  claim every bell in 1..=@bells.size { @bells.count(other => other == bell) == 1 }
  claim every bell in @bells { 1 <= bell <= @bells.size }
  claim every i, a in @bells {
    every j, b in @bells { i == j or a != b }
  }

// The bells in order from highest to lowest, which is how every piece opens.
pub fn Row.rounds(count: BellCount) -> Row {
  claim result.bells.size == count
  claim every place in 0..count { result.bells[place] == place + 1 }

  Row { bells: List.filled_by(count, place => place + 1) }
}

// No bell is more than one place from where it was.
pub spec fn is_one_step(before: Row, after: Row) -> Bool {
  before.bells.size == after.bells.size and every from, bell in before.bells {
    every to, same in after.bells { bell != same or -1 <= to - from <= 1 }
  }
}

// Just the places that the change names have swapped.
pub spec fn is_made_by(change: Change, before: Row, after: Row) -> Bool {
  before.bells.size == after.bells.size and every place in 0..after.bells.size {
    before.bells.get(change.partner(place)) == after.bells[place]
  }
}

pub proof fn a_bell_goes_to_its_partner(change: Change, before: Row, after: Row, place: Size) {
  require is_made_by(change, before, after) and place < before.bells.size
  claim after.bells.get(change.partner(place)) == before.bells[place]
}

pub fn Row.after(self, change: Change) -> Row {
  require change.fits(@bells.size)
  claim is_made_by(change, self, result)
  claim is_one_step(self, result)

  var bells = copy @bells
  for pair in change.pairs { bells.swap(pair, pair + 1) }

  Row { bells }
}

pub fn Row.place_of(self, bell: Int) -> Int {
  claim @bells.get(result) == bell

  @bells.find(bell) else panic("this row has no such bell")
}

pub fn symbol(bell: Int) -> Str { symbols[bell - 1..bell] }

pub fn Row.text(self) -> Text {
  claim result.size == @bells.size
  claim every place, bell in @bells { result[place] == "1234567890ET"[bell - 1] }

  var text = ""
  for bell in @bells { text.add(symbol(bell)) }

  text
}

test "a change swaps places, whichever bells are in them" {
  first = Row.rounds(6).after(Change.picking(6, _ => true))
  second = first.after(Change.picking(6, pair => pair is 1 | 3))
  expect (first.text(), second.text()) == ("214365", "241635")
  expect second.place_of(6) == 3
}

expect Row.rounds(12).text() == "1234567890ET"
