import ./sketches { change_from }

fn pairs_of(notation: Str, bells: BellCount) -> List<Text> {
  read_places(notation, bells).map(write_pairs)
}

fn pairs_mistake(text: Str) -> Text {
  _ = read_pairs(text, 6) catch mistake { return mistake.message }
  "none"
}

fn places_mistake(text: Str) -> Text {
  _ = read_places(text, 6) catch mistake { return mistake.message }
  "none"
}

test "pairs can be typed in any order" {
  expect write_pairs(read_pairs(" 6-5, 1–2 1-2", 6)) == "1-2 5-6"
  expect write_pairs(read_pairs("11-12 9-10", 12)) == "9-10 11-12"
  expect read_pairs("", 6).pairs.is_empty()
}

test "pairs that can't be rung are refused, with the reason" {
  expect pairs_mistake("1-3") == "A bell moves one place at most, so 1 and 3 can't swap."
  expect pairs_mistake("2-3 1-2") == "Place 2 can't be in two swaps at once."
  expect pairs_mistake("6-7") == "There's no place 7 on 6 bells."
  expect pairs_mistake("0-1") == "There's no place 0 on 6 bells."
  expect pairs_mistake("12") == "Write each swap as two places, such as 1-2 or 3-4."
}

test "place notation names the places that stay put" {
  expect pairs_of("x16-1234", 6) == ["1-2 3-4 5-6", "2-3 4-5", "1-2 3-4 5-6", "5-6"]
  expect pairs_of("4.3.2", 6) == ["2-3 5-6", "1-2 4-5", "3-4 5-6"]
  expect pairs_of("1t", 12) == ["2-3 4-5 6-7 8-9 10-11"]
}

test "a comma mirrors each part" {
  expect write_places(read_places("x16x16x16,12", 6), 6) == "x16x16x16x16x16x12"
  expect write_places(read_places("3,1.5.1.5.1", 5), 5) == "3.1.5.1.5.1.5.1.5.1"
}

test "place notation that can't be rung is refused, with the reason" {
  expect places_mistake("x18") == "“8” isn't a place on 6 bells."
  expect places_mistake("x13") == "In “13”, place 2 has no neighbor to swap with."
  expect places_mistake("x16,") == "Write some changes, such as x16x16x16,12."
  expect places_mistake("") == "Write some changes, such as x16x16x16,12."
}

test "both notations read back what they write" (bells: BellCount, first: u16, rest: List<u16>) {
  changes = ([first] + rest).map(bits => change_from(bits, bells))
  expect read_places(write_places(changes, bells), bells) == changes
  for change in changes { expect read_pairs(write_pairs(change), bells) == change }
}

test "any text is either read or refused" (text: Text, bells: BellCount) {
  _ = read_pairs(text, bells) catch _ {}
  _ = read_places(text, bells) catch _ {}
}
