// Well-known methods, and pieces in them to start from.
import ./method { Method }
import ./piece { Piece }
import ./saved_form { SavedForm }

// Each is written with the calls of its plain course, which has none and still comes home.
pub const plain_courses = [
  at_lead_end("Plain Bob Minimus", 4, "x14x14", ["12", "14", "1234"], leads: 3),
  at_lead_end("Plain Bob Doubles", 5, "5.1.5.1.5", ["125", "145", "123"], leads: 4),
  SavedForm {
    title: "Grandsire Doubles",
    bells: 5,
    plain: "3.1.5.1.5.1.5.1.5.1",
    bob: "3.1.5.1.5.1.5.1.3.1",
    single: "3.1.5.1.5.1.5.1.3.123",
    leads: 3,
    calls: "PPP",
  },
  SavedForm {
    title: "Stedman Doubles",
    bells: 5,
    plain: "3.1.5.3.1.3.1.3.5.1.3.1",
    bob: "3.1.5.3.1.3.1.3.5.1.3.1",
    single: "3.1.5.3.1.345.1.3.5.1.3.145",
    leads: 5,
    calls: "PP".repeat(5),
  },
  at_lead_end("Plain Bob Minor", 6, "x16x16x16", ["12", "14", "1234"], leads: 5),
  at_lead_end("Little Bob Minor", 6, "x16x14", ["12", "14", "1234"], leads: 5),
  at_lead_end("Kent Treble Bob Minor", 6, "34x34.16x12x16x12x16", ["16", "14", "1234"], leads: 5),
  at_lead_end("Cambridge Surprise Minor", 6, "x36x14x12x36x14x56", ["12", "14", "1234"], leads: 5),
  SavedForm {
    title: "Grandsire Triples",
    bells: 7,
    plain: "3.1.7.1.7.1.7.1.7.1.7.1.7.1",
    bob: "3.1.7.1.7.1.7.1.7.1.7.1.3.1",
    single: "3.1.7.1.7.1.7.1.7.1.7.1.3.123",
    leads: 5,
    calls: "PPPPP",
  },
  SavedForm {
    title: "Stedman Triples",
    bells: 7,
    plain: "3.1.7.3.1.3.1.3.7.1.3.1",
    bob: "3.1.5.3.1.3.1.3.5.1.3.1",
    single: "3.1.567.3.1.3.1.3.567.1.3.1",
    leads: 7,
    calls: "PP".repeat(7),
  },
  at_lead_end("Plain Bob Major", 8, "x18x18x18x18", ["12", "14", "1234"], leads: 7),
  at_lead_end(
    "Yorkshire Surprise Major",
    8,
    "x38x14x58x16x12x38x14x78",
    ["12", "14", "1234"],
    leads: 7,
  ),
  at_lead_end("Plain Bob Royal", 10, "x10x10x10x10x10", ["12", "14", "1234"], leads: 9),
  at_lead_end("Little Bob Maximus", 12, "x1Tx14", ["12", "14", "1234"], leads: 11),
]

// Most methods are symmetrical, and their calls alter only the lead's last change. `ends` has that
// change as it's rung plain, with a bob and with a single.
fn at_lead_end(title: Str, bells: Int, half: Str, ends: [Str; 3], leads: Int = 1) -> SavedForm {
  SavedForm {
    title,
    bells,
    plain: "{half},{ends[0]}",
    bob: "{half},{ends[1]}",
    single: "{half},{ends[2]}",
    leads,
    calls: "P".repeat(leads),
  }
}

pub const courses = plain_courses.map(course => course.piece() else panic("a method is miswritten"))

pub const examples = [
  first_piece(),
  titled("Grandsire Triples, unfinished", "Grandsire Triples", "BPSBPPB"),
  titled("Every row of Plain Bob Doubles", "Plain Bob Doubles", "PPPB".repeat(3)),
  titled("Every row of Grandsire Doubles", "Grandsire Doubles", "PBPBPS".repeat(2)),
  titled("Every row of Stedman Doubles", "Stedman Doubles", "SPPPPPPPPP".repeat(2)),
  titled("Every row of Cambridge Minor", "Cambridge Surprise Minor", "PPBPBPPBPP".repeat(3)),
]

pub fn has(piece: Piece) -> Bool {
  courses.has(piece) or examples.has(piece) or piece == blank_piece()
}

pub fn name_of(method: Method) -> Text {
  courses.first_where(course => course.method == method)?.title else "Your own pattern"
}

// Plain hunt, which is the simplest pattern and has no calls, for making something else of.
pub fn blank_piece() -> Piece {
  lead = "x16x16x16x16x16x16"
  SavedForm {
    title: "My own pattern",
    bells: 6,
    plain: lead,
    bob: lead,
    single: lead,
    leads: 1,
    calls: "",
  }.piece() else panic("plain hunt is miswritten")
}

// A piece in one of the methods above, with a letter in `calls` for each call point.
pub fn called(method: Str, calls: Str) -> Piece {
  course = plain_courses.first_where(it => it.title == method) else panic("no such method")
  leads = calls.size * course.leads / course.calls.size
  SavedForm { ..course, leads, calls }.piece() else panic("the method doesn't allow those calls")
}

// A newcomer begins with this. Moving its last single one lead later mends it.
pub fn first_piece() -> Piece { titled("One call astray", "Plain Bob Minor", "BPBSSP") }

fn titled(title: Str, method: Str, calls: Str) -> Piece {
  var piece = called(method, calls)
  piece.title = title
  piece
}
