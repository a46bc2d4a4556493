import ./change { BellCount, Change }
import ./library { called, first_piece, plain_courses }
import ./method { Call, Method, Step }
import ./written { write }

fn suggested(piece: Piece) -> List<(Int, Text, Int)> {
  suggest_endings(piece).map(ending => (ending.kept, write(ending.piece).calls, ending.changes))
}

// Tries every calling of up to `most` more leads, and gives the length of the shortest approved.
fn shortest_by_brute_force(method: Str, calls: Str, most: Int) -> Int? {
  var callings: List<Text> = [calls]
  for _ in 0..most {
    callings = callings.flat_map(it => ["{it}P", "{it}B", "{it}S"])
    approved = callings.map(it => ring(called(method, it))).filter(it => it.is_approved())
    if not approved.is_empty() { return approved.map(it => it.changes()).min() }
  }

  none
}

test "a false piece keeps its true leads" {
  expect suggested(first_piece())[0] == (4, "BPBSPS", 72)
}

test "a true piece is carried on from its end" {
  expect suggested(called("Plain Bob Minor", "BB"))[0] == (2, "BBB", 36)
}

test "a piece that has come home already is stopped there" {
  expect suggested(called("Plain Bob Minor", "BBBPS")) == [(3, "BBB", 36)]
}

test "an approved piece needs no ending" {
  expect suggested(called("Plain Bob Minor", "BBB")).is_empty()
}

test "an extent that lacks its last leads is finished" {
  calls = "BPPPBBPPPPBPPPBBPPPPBPPPBBPPPS".repeat(2)
  expect suggested(called("Plain Bob Minor", calls[..57]))[0].0 == 57
  expect suggested(called("Plain Bob Minor", calls[..57])).any(it => it.2 == 720)
}

test "every method has an ending after a call or two" {
  for course in plain_courses {
    var piece = course.piece() else panic("the library is well written")
    piece.set_leads(3)
    piece.place(Spot { lead: 1, point: 0 }, :single)
    endings = suggested(piece)
    expect not endings.is_empty() and endings[0].0 > 0
    expect Set.of(endings.map(it => it.1)).size == endings.size
  }
}

test "the first ending is as short as any" (is_grandsire: Bool, start: [Call?; 4]) {
  set_time_limit(120s)
  method = if is_grandsire { "Grandsire Doubles" } else { "Plain Bob Minor" }
  calls = start.map(call => "{call?.letter else "P"}").join("")
  ringing = ring(called(method, calls))
  if ringing.comes_home() or not ringing.repeats.is_empty() { return }
  best = suggested(ringing.piece)[0]
  match shortest_by_brute_force(method, calls, 4) {
    some(changes) => expect best.0 == 4 and best.2 == changes
    none => expect best.0 < 4 or best.1.size > 8
  }
}

test "a pattern that a person makes up is searched without mishap" (
  is_on_five: Bool,
  first: [u8; 3],
  rest: [[u8; 3]; 3],
  leads: u8,
) {
  set_time_limit(120s)
  bells: BellCount = if is_on_five { 5 } else { 4 }
  steps = ([first] + rest[..leads % 4]).map(bits => {
    changes = bits.map(pairs => Change.picking(bells, pair => (pairs >> pair) & 1 == 1))
    Step { plain: changes[0], bob: changes[1], single: changes[2] }
  })

  piece = Piece.plain("", Method.of(bells, steps) else panic("the swaps fit"), leads % 7 + 1)
  lengths = suggest_endings(piece).map(ending => ending.changes)
  expect lengths.is_sorted() and lengths.size <= 4
}
