import ./library { called, courses, plain_courses }
import ./method { Call }
import ./piece { Spot }
import ./sketches { Sketch, every_spot, made_up }

fn approved_length(method: Str, calls: Str) -> Int? {
  ringing = ring(called(method, calls))
  if ringing.is_approved() { ringing.changes() } else { none }
}

test "the first lead of Plain Bob Minor is as the books have it" {
  rows = ring(called("Plain Bob Minor", "P")).rows.map(row => row.text())
  expect rows[..7] == ["123456", "214365", "241635", "426153", "462513", "645231", "654321"]
  expect rows[7..] == ["563412", "536142", "351624", "315264", "132546", "135264"]
}

test "leads end as the books have them" {
  for (method, calls, lead_head) in [
    ("Plain Bob Minor", "B", "123564"),
    ("Plain Bob Minor", "S", "132564"),
    ("Grandsire Triples", "P", "1253746"),
    ("Grandsire Triples", "B", "1752634"),
    ("Grandsire Triples", "S", "1572634"),
    ("Kent Treble Bob Minor", "P", "142635"),
    ("Cambridge Surprise Minor", "P", "156342"),
    ("Yorkshire Surprise Major", "P", "15738264"),
  ] {
    expect ring(called(method, calls)).rows.last()?.text() == lead_head
  }
}

test "every plain course is approved, at its known length" {
  lengths = plain_courses.map(course => approved_length(course.title, course.calls) else 0)
  expect lengths == [24, 40, 30, 60, 60, 40, 120, 120, 70, 84, 112, 224, 180, 88]
}

test "the standard extents are approved" {
  expect approved_length("Plain Bob Doubles", "PPPB".repeat(3)) == 120
  expect approved_length("Grandsire Doubles", "PBPBPS".repeat(2)) == 120
  expect approved_length("Stedman Doubles", "SPPPPPPPPP".repeat(2)) == 120
  expect approved_length("Plain Bob Minor", "BPPPBBPPPPBPPPBBPPPPBPPPBBPPPS".repeat(2)) == 720
}

test "a true piece that doesn't come home isn't approved" {
  ringing = ring(called("Plain Bob Minor", "PPPP"))
  expect ringing.repeats.is_empty() and not ringing.comes_home() and not ringing.is_approved()
}

test "a piece that comes home twice isn't approved" {
  ringing = ring(called("Plain Bob Minimus", "PPPPPP"))
  expect ringing.comes_home() and not ringing.is_approved()
  expect ringing.repeats == List.filled_by(24, i => Repeat { first: i, again: i + 24 })
}

test "the bells stop if they come home during the last lead, but not during an earlier one" {
  expect approved_length("Plain Bob Minor", "BBBPS") is none
  var piece = made_up(4, "x14x14x14", leads: 2)
  expect ring(piece).changes() == 8 and ring(piece).is_approved()
  piece.set_leads(3)
  expect ring(piece).changes() == 16 and ring(piece).repeats.size == 8
}

test "bells that never move haven't come home" { expect not ring(made_up(4, "1234")).is_approved() }

test "a call leaves the rows before it alone, and changes the one that it makes" (
  course: u8,
  others: List<(u8, Call)>,
  lead: u8,
) {
  var piece = copy courses[course % 14]
  piece.set_leads(9)
  for (at, call) in others { piece.place(Spot { lead: at % 8, point: 0 }, call) }
  spot = Spot { lead: lead % 8, point: 0 }
  piece.clear(spot)
  before = ring(piece).rows
  piece.place(spot, :single)
  after = ring(piece).rows
  made = spot.lead * piece.method.steps.size + piece.method.points[0].first + 1
  expect before[..made] == after[..made] and before[made] != after[made]
}

test "in any lead, a spot is faded just when it takes effect after the last row" (sketch: Sketch) {
  ringing = ring(sketch.small_piece())
  for spot in every_spot(ringing.piece) {
    expect ringing.is_faded(spot) == (ringing.piece.takes_effect_at(spot) > ringing.changes())
  }
}
