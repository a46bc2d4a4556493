// No claim says what a view draws, so these read the page back against the proved rules.
import test_tabs { css }
import ./helpers { calls, enter, from_link, verdict }
import ./rules/cues { cues_of }
import ./rules/ringing { ring }
import ./rules/sketches { every_spot, letters_of, scrambled_piece }
import ./rules/words { words_of }

with test_tabs

test "the timeline shows every row and call, and marks just the rows that are rung twice" {
  set_time_limit(120s)
  piece = scrambled_piece(each(0..9))
  ringing = ring(piece)
  rows = ringing.rows.map(row => row.text())
  tab = from_link(piece)
  expect tab.texts(css(".line:not(.carried) .bells")) == rows
  expect calls(tab) == letters_of(piece)

  counted = rows[..rows.size - if rows[rows.size - 1] == rows[0] { 1 } else { 0 }]
  twice = counted.filter(row => counted.count(other => other == row) > 1)
  expect tab.texts(css(".repeated .bells")) == twice
  expect verdict(tab) == if ringing.is_approved() { "Approved" } else { "Not approved" }
}

test "a call's line is above the first change that it alters, and an empty point's above its first" {
  set_time_limit(120s)
  piece = scrambled_piece(each(0..9))
  tab = from_link(piece)
  for spot in every_spot(piece) {
    var step = piece.method.points[spot.point].first
    if piece.call_at(spot) is some(call) {
      while not piece.method.steps[step].is_altered_by(call) { step += 1 }
    }

    rule = css("#rule-{spot.lead + 1}-{spot.point + 1}")
    expect ["y1", "y2"].all(end => tab.attribute(rule, end) == "{20 * (step + 1)}")
  }
}

test "the printed sheet has every cue, for whichever bell is traced" {
  set_time_limit(120s)
  piece = scrambled_piece(each(0..9))
  tab = from_link(piece)
  tab.click("Trace bell 3")
  tab.set_printing(true)
  cues = cues_of(ring(piece), 3)
  words = words_of(piece, 3).values().map(word => word.text(piece.method.bells))
  expect tab.texts(css("tbody tr:not(.part)")) == List.filled_by(cues.size, index => {
    it = cues[index]
    "{it.lead} {it.call} {words[index]} {it.cue_number} {it.cue_row} {it.new_row} {it.place}"
  })
}

test "typing the calling that the page wrote brings back the rows and the rung calls" {
  set_time_limit(120s)
  tab = from_link(scrambled_piece(each(0..9)))
  tab.click("Trace bell 3")
  drawn = css(".line .bells, .spot:not(.unrung)")
  (calling, before) = (tab.value("Calling"), tab.texts(drawn))
  enter(tab, "Calling", "/1")
  enter(tab, "Calling", calling)
  expect tab.texts(drawn) == before and tab.value("Calling") == calling
}
