import ./library { called, plain_courses }

test "every method reads back as it was written" {
  for course in plain_courses {
    var piece = course.piece() else panic("{course.title} can't be read")
    piece.place(Spot { lead: 1, point: piece.method.points.size - 1 }, :single)
    expect piece.calls.size == 1
    expect write(piece).piece() == piece
  }
}

test "a damaged piece isn't read" {
  good = write(called("Stedman Doubles", "PSPP"))
  expect good.piece() is not none
  for damaged in [
    Written { ..good, bells: 13 },
    Written { ..good, leads: 0, calls: "" },
    Written { ..good, calls: "PSP" },
    Written { ..good, calls: "PBPP" },
    Written { ..good, calls: "P?PP" },
    Written { ..good, bob: "3.1" },
    Written { ..good, plain: "3.9" },
    Written { ..good, bob: "3.9" },
    Written { ..good, single: "3.9" },
    Written { ..good, single: "3.1" },
  ] {
    expect damaged.piece() is none
  }
}

test "a piece is read just when it has from 1 to 700 leads" {
  leads = each(0, 1, 600, 601, 700, 701)
  written = Written { ..write(called("Little Bob Minor", "B")), leads, calls: "B".repeat(leads) }
  expect (written.piece() is not none) == (1 <= leads <= 700)
}
