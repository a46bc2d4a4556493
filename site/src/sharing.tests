// Passing a piece on in a link.
import test_tabs { open_tab, wait }
import ./helpers { calls, enter, open_piece }
import ./rules/link
import ./rules/sketches { scrambled_piece }

with test_tabs

test "a link opens the piece for a friend, without losing what they were working on" {
  tab = open_tab("/")
  enter(tab, "Title", "Bells & whistles ♪ #1?>")
  tab.click("Row 72: no call")
  tab.click("Copy a link")
  wait(1s)
  copied = tab.copied() else ""
  expect copied.starts_with("http")

  friend = open_tab("/", browser: "friend")
  enter(friend, "Title", "The friend's own")
  friend.visit("/#{copied.cut('#').1 else ""}")
  wait(1s)
  expect friend.value("Title") == "Bells & whistles ♪ #1?>" and calls(friend) == "BPBSSB"

  // The link is used up, so a reload doesn't open it over their edits.
  friend.click("Clear calls")
  friend.reload()
  expect calls(friend) == "PPPPPP"
  open_piece(friend, "My other pieces", "The friend's own")
  expect calls(friend) == "BPBSSP"
}

test "a made-up piece that arrives in a link is passed on in the same link" {
  fragment = link.fragment_for(scrambled_piece(each(0..9)))
  tab = open_tab("/#{fragment}")
  tab.click("Copy a link")
  wait(1s)
  expect (tab.copied() else "").cut('#').1 == fragment
}

test "a link that was cut short is reported" {
  tab = open_tab("/#piece=eyJ0aXRs")
  expect tab.is_visible("That link is damaged, so its piece can't be opened.")
  expect calls(tab) == "BPBSSP"
}
