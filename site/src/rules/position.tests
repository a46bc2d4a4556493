fn written(call: Call, bells: BellCount) -> Text {
  List.filled_by(bells, place => Position { call, place }.text(bells)).join(" ")
}

test "a place is written with the first name that fits, or else its number" {
  expect written(:bob, 4) == "1 I B H"
  expect written(:bob, 5) == "1 I B F H"
  expect written(:bob, 6) == "1 I B F W H"
  expect written(:bob, 7) == "1 I B F M W H"
  expect written(:bob, 8) == "1 I B F V M W H"
  expect written(:single, 12) == "s1 sB sT sF sV s6 s7 s8 s9 sM sW sH"
}

// The place that each name is read as, from 1, with a dash if it doesn't fit.
fn places(typed: Str, call: Call, bells: BellCount) -> Text {
  positions = typed.words().list().map(name => Position.named(name, call, bells))
  positions.map(it => if it is some(position) { "{position.place + 1}" } else { "-" }).join(" ")
}

test "any name that fits is read, and so is a place's number" {
  expect places("H W M I B T F V", :bob, 4) == "4 - - 2 3 - 4 -"
  expect places("H W M I B T F V", :bob, 5) == "5 - - 2 3 - 4 5"
  expect places("H W M I B T F V", :single, 6) == "6 5 - - 2 3 4 5"
  expect places("H W M I B T F V", :single, 7) == "7 6 5 - 2 3 4 5"
  expect places("0 1 10 12 13 E", :bob, 12) == "- 1 10 12 - -"
}
