// Conductors know a call by its position, which is the place that it leaves their own bell in.
import ./change { BellCount }
import ./method { Call }

pub data Position { call: Call, place: Size }

// Where two names fit a place, the earlier one is written.
pub const names: List<Text> = ["H", "W", "M", "I", "B", "T", "F", "V"]

// The place is counted from 1 here, as a person would.
table number_for(name: Str, call: Call, bells: BellCount) -> Int? {
  "H" | _       | _      => bells
  "W" | _       | 6..=12 => bells - 1
  "M" | _       | 7..=12 => bells - 2
  "I" | :bob    | _      => 2
  "B" | :bob    | _      => 3
  "B" | :single | _      => 2
  "T" | :single | _      => 3
  "F" | _       | _      => 4
  "V" | _       | 5..=12 => 5
  _   | _       | _      => none
}

// `name` is a capital letter or a place's number. Returns none if it doesn't fit.
pub fn Position.named(name: Str, call: Call, bells: BellCount) -> Position? {
  claim if result is some(position) { position.call == call and position.place < bells }

  number = name.parse_digits(10) else try number_for(name, call, bells)
  if 1 <= number <= bells { Position { call, place: number - 1 } } else { none }
}

pub fn Position.text(self, bells: BellCount) -> Text {
  name = names.first_where(it => number_for(it, @call, bells) == @place + 1) else "{@place + 1}"
  if @call == :single { "s{name}" } else { name }
}
