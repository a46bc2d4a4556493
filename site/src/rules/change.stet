// A change takes the bells from one row to the next, by swapping some pairs of neighbors.
// Places are counted from 0 in the code, and from 1 wherever a person sees them.

pub const fewest_bells = 4
pub const most_bells = 12

pub type BellCount = Int where fewest_bells <= it <= most_bells

// Each pair is known by the lower of its two places.
pub type Change { pub readonly pairs: List<Int> }
  claim every pair in @pairs { 0 <= pair < most_bells - 1 }
  // The pairs are in order, and no place is in two of them.
  claim every later in 0..@pairs.size {
    every earlier in 0..later { @pairs[earlier] + 1 < @pairs[later] }
  }

// Swaps each pair that `is_wanted` picks. Of two that share a place, the lower one wins.
pub fn Change.picking(bells: BellCount, is_wanted: pure fn(Int) -> Bool) -> Change {
  claim result.fits(bells)
  claim every pair in 0..bells - 1 {
    result.pairs.has(pair) == (is_wanted(pair) and not result.pairs.has(pair - 1))
  }

  var pairs = List<Int>(), place = 0
  while place < bells - 1 {
    if is_wanted(place) {
      pairs.push(place)
      place += 1
    }

    place += 1
  }

  Change { pairs }
}

// Whether this place swaps with the one after it.
pub fn Change.swaps(self, place: Int) -> Bool { @pairs.has(place) }

pub fn Change.fits(self, bells: Int) -> Bool { @pairs.all(pair => pair < bells - 1) }

// The place that this one swaps with, or itself if its bell stays put.
pub fn Change.partner(self, place: Size) -> Int {
  if @swaps(place) { place + 1 } else if @swaps(place - 1) { place - 1 } else { place }
}

// Switches one pair on or off. Switching it on releases any pair that shares a place with it.
pub fn Change.toggled(self, bells: BellCount, pair: Size) -> Change {
  Change.picking(bells, other => {
    if other == pair { not @swaps(pair) } else { @swaps(other) and (other - pair).abs() > 1 }
  })
}

// There's only one way to write a set of swaps.
pub proof fn same_swaps_same_change(a: Change, b: Change) {
  require every pair in 0..most_bells - 1 { a.swaps(pair) == b.swaps(pair) }
  claim a == b

  prove every count in 0..=min(a.pairs.size, b.pairs.size) {
    every index in 0..count { a.pairs[index] == b.pairs[index] }
  }
}

test "switching a pair on releases its neighbors, and switching it off leaves them alone" {
  cross = Change.picking(8, _ => true)
  expect cross.pairs == [0, 2, 4, 6]
  expect cross.toggled(8, 1).pairs == [1, 4, 6]
  expect cross.toggled(8, 2).pairs == [0, 4, 6]
  expect cross.toggled(8, 2).toggled(8, 2) == cross
}

expect Change.picking(5, _ => true).pairs == [0, 2]

test "a change that's toggled has that pair switched, and every pair apart from it as it was" {
  (bits, pair) = (each(0..128), each(0..7))
  before = Change.picking(8, other => (bits >> other) & 1 == 1)
  after = before.toggled(8, pair)
  expect after.swaps(pair) != before.swaps(pair)
  expect after.pairs.filter(it => it != pair) == before.pairs.filter(it => (it - pair).abs() > 1)
}
