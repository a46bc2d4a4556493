import ./piece { LeadCount }
import ./ringing { ring }

test "the examples that have every row are approved" {
  lengths =
    examples[2..].map(piece => ring(piece)).filter(it => it.is_approved()).map(it => it.changes())
  expect lengths == [120, 120, 120, 720]
}

test "the unfinished example is true so far" {
  expect ring(examples[1]).repeats.is_empty() and not ring(examples[1]).comes_home()
}

test "every method that has rows enough for a peal has room for one" {
  for course in courses.filter(it => it.method.bells >= 7) {
    expect LeadCount.of(5040.ceil_div(course.method.steps.size)) is not none
  }
}
