import ./library { called, plain_courses }

test "every method reads back as it was written" {
  for course in plain_courses {
    var piece = course.piece() else panic("{course.title} can't be read")
    piece.place(Spot { lead: 1, point: piece.method.points.size - 1 }, :single)
    expect piece.calls.size == 1
    expect saved_form_of(piece).piece() == piece
  }
}

test "a damaged piece isn't read" {
  good = saved_form_of(called("Stedman Doubles", "PSPP"))
  expect good.piece() is not none
  for damaged in [
    SavedForm { ..good, bells: 13 },
    SavedForm { ..good, leads: 0, calls: "" },
    SavedForm { ..good, calls: "PSP" },
    SavedForm { ..good, calls: "PBPP" },
    SavedForm { ..good, calls: "P?PP" },
    SavedForm { ..good, bob: "3.1" },
    SavedForm { ..good, plain: "3.9" },
    SavedForm { ..good, bob: "3.9" },
    SavedForm { ..good, single: "3.9" },
    SavedForm { ..good, single: "3.1" },
  ] {
    expect damaged.piece() is none
  }
}

test "a piece is read just when it has from 1 to 700 leads" {
  leads = each(0, 1, 600, 601, 700, 701)
  form = SavedForm {
    ..saved_form_of(called("Little Bob Minor", "B")),
    leads,
    calls: "B".repeat(leads),
  }

  expect (form.piece() is not none) == (1 <= leads <= 700)
}
