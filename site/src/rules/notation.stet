// Two ways to write changes down. Pairs name the places that swap, as in "2-3 4-5". Place notation,
// which ringers' books use, names the places that don't, so on six bells that change is "16".
import ./change { BellCount, Change }
import ./row { symbol, symbols }

// Says what's wrong with something that a person typed, in words that can be shown to them.
pub data Mistake { message: Text }

pub fn write_pairs(change: Change) -> Text {
  change.pairs.map(pair => "{pair + 1}-{pair + 2}").join(" ")
}

pub fn read_pairs(text: Str, bells: BellCount) -> Change {
  var pairs = List<Int>()
  tidied = text.replace(",", " ").replace("–", "-")
  for word in tidied.words() {
    pair = read_pair(word, bells)
    if pairs.first_where(other => (other - pair).abs() == 1) is some(other) {
      fail Mistake { message: "Place {max(pair, other) + 1} can't be in two swaps at once." }
    }

    pairs.push(pair)
  }

  Change.picking(bells, pair => pairs.has(pair))
}

fn read_pair(word: Str, bells: BellCount) -> Int {
  (left, right) = word.cut('-')
  (some(a), some(b)) = (left.to_int(), (right else "").to_int())
    else fail Mistake { message: "Write each swap as two places, such as 1-2 or 3-4." }
  for place in [a, b] {
    if not 1 <= place <= bells {
      fail Mistake { message: "There's no place {place} on {bells} bells." }
    }
  }

  if (a - b).abs() != 1 {
    fail Mistake { message: "A bell moves one place at most, so {a} and {b} can't swap." }
  }

  min(a, b) - 1
}

pub fn write_places(changes: [Change], bells: BellCount) -> Text {
  var text = "", needs_dot = false
  for change in changes {
    still = List.filled_by(bells, place => place).filter(place => change.partner(place) == place)
    if still.is_empty() { text.add("x") } else if needs_dot { text.add(".") }
    for place in still { text.add(symbol(place + 1)) }
    needs_dot = not still.is_empty()
  }

  text
}

// With a comma, each part is rung forward and then back, turning on its last change.
pub fn read_places(text: Str, bells: BellCount) -> List<Change> {
  var changes = List<Change>()
  spaced = text.upper_ascii().replace("-", "X").replace("X", " X ").replace(".", " ")
  for part in spaced.split(',') {
    forward = part.words().list().map(word => read_change(word, bells))
    if forward.is_empty() {
      fail Mistake { message: "Write some changes, such as x16x16x16,12." }
    }

    changes.extend(forward)
    if text.has(',') { changes.append(forward[..forward.size - 1].reversed()) }
  }

  changes
}

fn read_change(word: Str, bells: BellCount) -> Change {
  var still = List<Int>()
  if word != "X" {
    for character in word.chars {
      place = symbols[..bells].find_bytes("{character}")
        else fail Mistake { message: "“{character}” isn't a place on {bells} bells." }
      still.push(place)
    }
  }

  // Books leave out the first or the last place when its bell has nobody to swap with.
  if (still.min() else 0) % 2 == 1 { still.push(0) }
  change = Change.picking(bells, pair => not still.has(pair) and not still.has(pair + 1))
  for place in 0..bells - 1 {
    if change.partner(place) == place and not still.has(place) {
      fail Mistake { message: "In “{word}”, place {place + 1} has no neighbor to swap with." }
    }
  }

  change
}
