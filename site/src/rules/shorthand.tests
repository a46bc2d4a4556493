import ./calling { calling_of }
import ./library { courses, examples, first_piece }
import ./piece { Spot }
import ./ringing { ring }
import ./sketches { Sketch, every_spot, largest_piece }

fn shown(piece: Piece, bell: Int) -> Text {
  write_shorthand(calling_of(ring(piece), bell), piece.method.bells)
}

// The words as they're read on twelve bells, with the repeats written out.
fn spelled_out(text: Str) -> Text { read_words(text, 12).map(word => word.text(12)).join(" ") }

fn refusal(text: Str) -> Text {
  _ = piece_typed(text, first_piece(), 6) catch mistake { return mistake.message }
  "It was taken."
}

test "a number repeats only what it's straight before" {
  expect spelled_out("3H 2sW 2s2") == "H H H sW sW sB sB"
  expect spelled_out("3 H 2 (W) 10 2(7)") == "B H I W M 7 7"
  expect spelled_out("2(2(W) 2H:3) 9:1") == "W W H:3 H:3 W W H:3 H:3 9"
}

test "any spaces or commas separate calls, and capitals don't matter" {
  expect spelled_out(" ,w,,Sh\n2( m ,)\u{a0}\ti ") == "W sH M M I"
  expect read_shorthand(each("W/8", "W, / 8 ", "(W)/08,"), 6).leads == 8
}

// What the page writes for these words on twelve bells, where 6 to 9 have no names.
fn shortened(text: Str) -> Text { write_shorthand(read_shorthand(text, 12), 12) }

test "a word that comes twice or more running is written once, with its count" {
  expect shortened("W H H H sW sW") == "W 3H 2sW"
  expect shortened("H H sH sH H:2 H:2 H:3 H") == "2H 2sH 2H:2 H:3 H"
  expect shortened("H H /12") == "2H /12"
}

test "parts come first, and a run stays within its part" {
  expect shortened("W H H W H H") == "2(W 2H)"
  expect shortened("W H W W H W") == "2(W H W)"
  expect shortened("H H W H H H W H") == "2(2H W H)"
  expect shortened("H H H") == "3H"
}

test "a longer stretch that repeats inside a part stays written out" {
  expect shortened("2(2(W 2H) M)") == "2(W 2H W 2H M)"
}

test "a run of bobs at a numbered place has brackets, so that its count isn't read as a place" {
  expect shortened("7 7 7") == "3(7)"
  expect shortened("7 7 s7 s7 7:2 7:2 7") == "2(7) 2s7 2(7:2) 7"
  expect shortened("7 7 H 7 7 H") == "2(2(7) H)"
  expect shortened("W" + " 1".repeat(12)) == "W 12(1)"
}

test "any runs in any parts are written with their counts, and read back as the same words" (
  picks: List<(u8, u8)>,
  times: u8,
) {
  // Each is a word, and what follows its count.
  forms = [
    ("H", "H"),
    ("sH", "sH"),
    ("H:2", "H:2"),
    ("1", "(1)"),
    ("s1", "s1"),
    ("7:12", "(7:12)"),
  ]

  // The only Wrong opens the part, so there's no shorter one.
  var long = "W", short = "W", form = 0
  for (step, extra) in picks {
    form = (form + 1 + step % (forms.size - 1)) % forms.size
    (word, after_count) = forms[form]
    count = 1 + extra % 12
    long.add(" {word}".repeat(count))
    short.add(if count == 1 { " {word}" } else { " {count}{after_count}" })
  }

  parts = 1 + times % 4
  whole = List.filled(parts, long).join(" ")
  expected = if parts == 1 {
    short
  } else if picks.is_empty() {
    "{parts}W"
  } else {
    "{parts}({short})"
  }

  expect shortened(whole) == expected and spelled_out(expected) == whole
}

test "each refusal says what's wrong" {
  (text, message) = each(
    ("W M", "There's no position M for a bob on 6 bells."),
    ("sI", "There's no position I for a single on 6 bells."),
    ("t", "There's no position T for a bob on 6 bells."),
    ("7", "There's no position 7 for a bob on 6 bells."),
    ("0H", "Numbers start at 1."),
    ("H:0", "Numbers start at 1."),
    ("s0", "Numbers start at 1."),
    ("W (H", "A “(” has no “)” after it."),
    ("W H)", "A “)” has no “(” before it."),
    ("2()", "Brackets can't be empty."),
    ("(W ( , ))", "Brackets can't be empty."),
    ("(W)H", "Put a space or a comma after “)”."),
    ("W H /4", "A length of 4 leaves out call 2, which is in lead 5."),
    ("W /701", "A length is from 1 to 700 leads."),
    ("/0", "A length is from 1 to 700 leads."),
    ("W /", "A length is a number of leads at the very end, such as /8."),
    ("W /8 H", "A length is a number of leads at the very end, such as /8."),
    ("2(W /8)", "A length is a number of leads at the very end, such as /8."),
    ("W 1", "Call 2 doesn't come up within 700 leads."),
  )

  expect refusal(text) == message
}

test "a word that can't be read is quoted" {
  word = each("WH", "s", "ssH", "H2", "H:", ":2", "H:2:2", "H:-1", "-1", "W(H", "é", "🔔")
  expect refusal("W {word} H").starts_with("“{word}” isn't a call.")
}

test "numbers can be of any size, and brackets of any depth" {
  huge = "9".repeat(40)
  text = each(
    "999(999(999H))",
    "{huge}H",
    "9(".repeat(20_000) + "H" + ")".repeat(20_000),
    "99999H ".repeat(5000),
  )
  expect refusal(text) == "Call 141 doesn't come up within 700 leads."
  expect refusal("{text} 2()") == "Brackets can't be empty."
  expect refusal("H:{huge}") == "Call 1 doesn't come up within 700 leads."
  expect refusal("/{huge}") == "A length is from 1 to 700 leads."
  expect refusal(huge) == "There's no position {huge} for a bob on 6 bells."
}

fn rung_calls(piece: Piece) -> List<(Spot, Call)> {
  changes = ring(piece).changes()
  spots = every_spot(piece).filter(spot => piece.takes_effect_at(spot) <= changes)
  spots.filter_map(spot => piece.call_at(spot).map(call => (spot, call)))
}

fn expect_typed_back(piece: Piece, bell: Int) {
  again = piece_typed(shown(piece, bell), piece, bell)
  expect (again.title, again.method, again.leads) == (piece.title, piece.method, piece.leads)
  expect ring(again).rows == ring(piece).rows and rung_calls(again) == rung_calls(piece)
}

test "typing what was written gives the same leads, rows and rung calls" (
  sketch: Sketch,
  pick: u8,
) {
  piece = each(sketch.piece(), sketch.small_piece())
  expect_typed_back(piece, 1 + pick % piece.method.bells)
}

test "every piece in the library is typed back from every bell" {
  for piece in courses + examples.list() {
    for bell in 1..=piece.method.bells { expect_typed_back(piece, bell) }
  }
}

test "the largest piece is typed back, and one more call doesn't come up" {
  set_time_limit(120s)
  piece = largest_piece()
  expect_typed_back(piece, 12)
  calls = shown(piece, 12).cut('/').0
  expect piece_typed("2({calls})", piece, 12) fails Mistake {
    message: "Call 22401 doesn't come up within 700 leads.",
  }
}

test "any text is refused, or else taken with every call rung as it was typed" (picks: List<u8>) {
  scraps = [" W", " H", " sH", " sB", " 4", " 2", " 3(", "(", ")", "F", ":2", ",", " /9", "é"]
  text = picks.map(pick => scraps[pick % scraps.size]).join("")
  piece = piece_typed(text, first_piece(), 6) catch _ { return }
  expect calling_of(ring(piece), 6).words == read_shorthand(text, 6).words
}
