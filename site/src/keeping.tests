// What's saved in the browser: across reloads, among several pieces, and between tabs.
import test_tabs { css, open_tab, wait }
import ./helpers {
  calls, enter, from_save, from_stored_text, link_to, open_piece, saved_shelf, verdict,
}
import ./rules/library { called }
import ./rules/shelf { Shelf }
import ./rules/sketches { scrambled_piece }

with test_tabs

test "the piece is still there after a reload" {
  tab = open_tab("/")
  enter(tab, "Title", "For Sunday")
  tab.click("Row 24: no call")
  tab.reload()
  expect tab.value("Title") == "For Sunday" and calls(tab) == "BBBSSP"
}

test "a title that's typed just before a reload is kept" {
  tab = open_tab("/")
  tab.type("Title", "For Sunday")
  tab.reload()
  expect tab.value("Title") == "For Sunday"
}

type Departure = enter | next_field | reload | close | hide | print

test "however a person leaves the title, what they typed is saved" {
  set_time_limit(120s)
  tab = open_tab("/")
  tab.type("Title", " For Sunday ")
  match each(Departure.all) {
    :enter => tab.press("enter")
    :next_field => tab.focus("Leads")
    :reload => tab.reload()
    :close => tab.close()
    :hide => tab.hide()
    :print => {
      tab.set_printing(true)
      expect tab.texts(css(".call-sheet h3")) == ["For Sunday"]
      tab.set_printing(false)
    }
  }

  expect open_tab("/").value("Title") == "For Sunday"
}

test "a made-up piece that was saved is opened, and saved again with only the edit" {
  set_time_limit(120s)
  var shelf = Shelf { open: scrambled_piece(each(0..9)) }
  tab = from_save(shelf.open)
  enter(tab, "Title", "After")
  shelf.open.title = "After"
  expect saved_shelf(tab) == shelf
}

test "opening another piece puts by one that was worked on, and no other" {
  tab = open_tab("/")
  tab.click("Row 24: no call")
  open_piece(tab, "New, in a method", "Stedman Doubles")
  expect calls(tab) == "PP".repeat(5) and verdict(tab) == "Approved"
  expect tab.texts(css("#tray .token")) == ["Single"]
  open_piece(tab, "Examples", "Every row of Grandsire Doubles")
  expect tab.texts(css("#length")) == ["120 changes in 12 leads"]
  open_piece(tab, "My other pieces", "One call astray")
  expect calls(tab) == "BBBSSP"
  tab.click("Pieces")
  expect not tab.is_visible("My other pieces")
}

test "opening a piece stops the playback and the loop" {
  tab = open_tab("/")
  tab.click("Loop lead 3")
  tab.click("Play")
  open_piece(tab, "New, in a method", "Plain Bob Major")
  wait(3s)
  expect tab.texts(css("#position, #place")) == ["Row 0 of 112", "Bell 8 in place 8"]
  expect tab.count(css(".looped")) == 0
}

test "a deleted piece comes back with Undo" {
  tab = open_tab("/")
  enter(tab, "Title", "Mine")
  tab.click("Pieces")
  tab.click("Delete this piece")
  expect tab.value("Title") == "One call astray"
  tab.click("Undo")
  expect tab.value("Title") == "Mine"
}

test "a deleted piece is gone after a reload, as its message says" {
  tab = open_tab("/")
  enter(tab, "Title", "Mine")
  tab.click("Pieces")
  tab.click("Delete this piece")
  expect tab.is_visible("The piece was deleted. Undo will bring it back, but not after a reload.")
  tab.reload()
  expect tab.value("Title") == "One call astray" and tab.is_disabled("Undo")
}

test "two tabs show the same piece, and Undo in one can't erase the other's work" {
  (first, second) = (open_tab("/"), open_tab("/"))
  first.click("Row 24: no call")
  wait(1s)
  second.click("Row 72: no call")
  wait(1s)
  expect calls(first) == "BBBSSB" and first.is_disabled("Undo")
}

test "a title that's half typed isn't given to a piece that another tab opens" {
  (first, second) = (open_tab("/"), open_tab("/"))
  first.type("Title", "Mine")
  open_piece(second, "New, in a method", "Stedman Doubles")
  wait(1s)
  first.close()
  wait(1s)
  expect second.value("Title") == "Stedman Doubles"
}

test "two tabs that take turns with no pause lose no edit" {
  tabs = [open_tab("/"), open_tab("/")]
  tabs[0].click("Row 24: no call")
  tabs[1].click("Row 72: no call")
  tabs[0].click("Row 12: Bob")
  wait(1s)
  expect tabs.map(tab => calls(tab)) == ["SBBSSB", "SBBSSB"]
}

const warning = "Your saved pieces couldn't be read, so this is an example."

test "a damaged save is reported, and the page still works" {
  tab = from_stored_text(`{"open":{"title":"","bells":3}}`)
  expect calls(tab) == "BPBSSP"
  expect tab.is_visible(warning)
}

test "a damaged save is set aside by the next edit, and the warning then goes" {
  tab = from_stored_text("damaged")
  expect tab.is_visible(warning) and tab.stored(:local, "pieces.unread") is none
  tab.click("Add a lead")
  expect not tab.is_visible(warning) and tab.stored(:local, "pieces.unread") == "damaged"
}

test "a link sets a damaged save aside at once, with no warning" {
  tab = from_stored_text("damaged", address: link_to(called("Plain Bob Minor", "BBB")))
  expect tab.value("Calling") == "W F H"
  expect not tab.is_visible(warning) and tab.stored(:local, "pieces.unread") == "damaged"
}

test "editing goes on when nothing can be saved" {
  tab = open_tab("/")
  tab.set_storage_full(true)
  tab.click("Row 24: no call")
  tab.click("Row 72: no call")
  expect calls(tab) == "BBBSSB"
}
