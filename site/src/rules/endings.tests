import ./change { BellCount }
import ./cues { cues_of }
import ./library { called, courses, first_piece }
import ./method { Call, Method, Step }
import ./sketches { Sketch, change_from, letters_of, made_up, unfinished_piece }

fn suggested(piece: Piece) -> List<(Int, Text, Int)> {
  suggest_endings(piece).map(ending => (ending.kept, letters_of(ending.piece), ending.changes))
}

// Tries every way to call up to `most` more leads, and gives the length of the shortest approved.
fn shortest_by_brute_force(method: Str, calls: Str, most: Int) -> Int? {
  var ways: List<Text> = [calls]
  for _ in 0..most {
    ways = ways.flat_map(it => ["{it}P", "{it}B", "{it}S"])
    approved = ways.map(it => ring(called(method, it))).filter(it => it.is_approved())
    if not approved.is_empty() { return approved.map(it => it.changes()).min() }
  }

  none
}

test "a false piece keeps its true leads" {
  expect suggested(first_piece())[0] == (4, "BPBSPS", 72)
}

test "a true piece is carried on from its end" {
  expect suggested(called("Plain Bob Minor", "BB"))[0] == (2, "BBB", 36)
}

test "a piece that has come home already is stopped there" {
  expect suggested(called("Plain Bob Minor", "BBBPS")) == [(3, "BBB", 36)]
}

test "an approved piece needs no ending" {
  expect suggested(called("Plain Bob Minor", "BBB")).is_empty()
}

test "an extent that lacks its last leads is finished" {
  calls = "BPPPBBPPPPBPPPBBPPPPBPPPBBPPPS".repeat(2)
  expect suggested(called("Plain Bob Minor", calls[..57]))[0].0 == 57
  expect suggested(called("Plain Bob Minor", calls[..57])).any(it => it.2 == 720)
}

test "every method has an ending after a call or two" {
  for course in courses {
    var piece = copy course
    piece.set_leads(3)
    piece.place(Spot { lead: 1, point: 0 }, :single)
    endings = suggested(piece)
    expect not endings.is_empty() and endings[0].0 > 0
    expect Set.of(endings.map(it => it.1)).size == endings.size
  }
}

test "the first ending is as short as any" (is_grandsire: Bool, start: [Call?; 4]) {
  set_time_limit(120s)
  method = if is_grandsire { "Grandsire Doubles" } else { "Plain Bob Minor" }
  calls = start.map(call => "{call?.letter else "P"}").join("")
  ringing = ring(called(method, calls))
  if ringing.comes_home() or not ringing.repeats.is_empty() { return }
  best = suggested(ringing.piece)[0]
  match shortest_by_brute_force(method, calls, 4) {
    some(changes) => expect best.0 == 4 and best.2 == changes
    none => expect best.0 < 4 or best.1.size > 8
  }
}

test "a pattern that a person makes up is searched without mishap" (
  is_on_five: Bool,
  first: [u8; 3],
  rest: [[u8; 3]; 3],
  leads: u8,
) {
  set_time_limit(120s)
  bells: BellCount = if is_on_five { 5 } else { 4 }
  steps = ([first] + rest[..leads % 4]).map(bits => {
    changes = bits.map(pairs => change_from(pairs, bells))
    Step { plain: changes[0], bob: changes[1], single: changes[2] }
  })

  piece = Piece.plain("", Method.of(bells, steps) else panic("the swaps fit"), leads % 7 + 1)
  lengths = suggest_endings(piece).map(ending => ending.changes)
  expect lengths.is_sorted() and lengths.size <= 4
}

// Each way to ring one more lead that has two calls at most.
fn with_another_lead(piece: Piece) -> List<Piece> {
  var longer = copy piece
  longer.set_leads(piece.leads + 1)
  with_last_lead_called(longer)
}

fn with_last_lead_called(piece: Piece) -> List<Piece> {
  var ways: List<Piece> = [piece]
  for spot in piece.spots_in(piece.leads - 1) {
    for way in ways.filter(way => way.calls.size < piece.calls.size + 2) {
      for call in Call.all.filter(call => way.allows(spot, call)) {
        var more = copy way
        more.place(spot, call)
        ways.push(more)
      }
    }
  }

  ways
}

test "in a made-up pattern, no lead is given up while there's a short way home" (sketch: Sketch) {
  set_time_limit(120s)
  piece = Sketch { ..sketch, bells: 6, steps: sketch.steps.first_items(3) }.small_piece()
  ringing = ring(piece)
  first_repeat = ringing.repeats.first()
  true_leads = first_repeat.map(it => ringing.lead_of(it.again)) else piece.leads
  if ringing.is_approved() or first_repeat?.first == 0 or true_leads == 0 { return }

  var start = copy piece
  start.set_leads(true_leads)
  one_more = with_another_lead(start)
  ways = (one_more + one_more.flat_map(with_another_lead)).map(way => ring(way))
  shortest = ways.filter(way => way.is_approved()).map(way => way.changes()).min() else return
  expect suggest_endings(piece).first().map(it => (it.kept, it.changes)) == (true_leads, shortest)
}

test "a true piece that has no way on gives up as few leads as it has to" {
  for (calls, kept) in [("BPPSPP", 5), ("PSPPBP", 4), ("PPSPBP", 3)] {
    piece = called("Grandsire Doubles", calls)
    expect ring(piece).repeats.is_empty()
    expect shortest_by_brute_force("Grandsire Doubles", calls[..kept + 1], 12 - (kept + 1)) is none
    best = suggested(piece)[0]
    expect best.0 == kept
      and best.2 == shortest_by_brute_force("Grandsire Doubles", calls[..kept], 6)
  }
}

test "five leads are given up, and not six, if there's a way home from there" {
  expect suggested(called("Grandsire Doubles", "PPSPBPBP"))[0] == (3, "PPSBPPSB", 80)
}

// The most leads of a true piece that an ending could keep, going by what's offered when the piece
// is cut down to each length in turn.
fn most_that_can_be_kept(piece: Piece) -> Int? {
  for kept in reverse max(1, piece.leads - 12)..=piece.leads {
    var cut = copy piece
    cut.set_leads(kept)
    if suggest_endings(cut).any(ending => ending.kept == kept) { return kept }
  }

  none
}

test "an ending keeps as many leads as any could" {
  set_time_limit(120s)
  (method, leads, seeds) = each(
    ("Grandsire Doubles", 10, 20),
    ("Kent Treble Bob Minor", 20, 20),
    ("Plain Bob Major", 696, 3),
    ("Plain Bob Major", 700, 3),
  )

  piece = unfinished_piece(called(method, "P").method, leads, each(0..seeds))
  expect suggest_endings(piece).first()?.kept == most_that_can_be_kept(piece)
}

test "a piece that has no room for more leads gives some up to come home" {
  set_time_limit(120s)
  piece = unfinished_piece(called("Plain Bob Major", "P").method, 700, 0)
  expect not suggest_endings(piece).is_empty()
}

test "a lead that begins with no swap gets the ending whose calls make one" {
  leads = each(1, 3)
  piece = made_up(4, "1234.14", bob: "x14", leads: leads, calls: "P".repeat(leads))
  expect suggested(piece).has((0, "BBBB", 8))
}

test "a short piece is always offered an ending if its pattern has a short one" (sketch: Sketch) {
  set_time_limit(120s)
  piece = Sketch { ..sketch, steps: sketch.steps.first_items(3) }.small_piece()
  one_lead = with_last_lead_called(Piece.plain("", piece.method, 1))
  ways = one_lead + one_lead.flat_map(with_another_lead)
  if ring(piece).is_approved() or not ways.any(way => ring(way).is_approved()) { return }
  expect not suggest_endings(piece).is_empty()
}

test "an ending can call at the last of six points in a lead" {
  (plain, bob, single) = ("x16".repeat(6), "x14".repeat(6), "x1234".repeat(6))
  piece = made_up(6, plain, bob: bob, single: single, leads: 2, calls: "PPPPPB".repeat(2))
  expect suggested(piece)[0] == (2, "PPPPPB".repeat(3), 36)
}

test "an ending isn't offered again with a call that comes after the bells are home" {
  // The bob alters the second change and the single the third, so they share a point.
  piece = made_up(4, "x.x.14", bob: "x.1234.14", single: "x.x.34", calls: "B")
  expect suggested(piece) == [(0, "P", 2)]
}

test "every call that an ending asks for is on its call sheet" (sketch: Sketch) {
  set_time_limit(120s)
  piece = Sketch { ..sketch, steps: sketch.steps.first_items(5) }.small_piece()
  for ending in suggest_endings(piece) {
    printed = cues_of(ring(ending.piece), 1).count(cue => cue.lead > ending.kept)
    expect printed == ending.piece.calls.count((spot, _) => spot.lead >= ending.kept)
  }
}
