// Helpers that the page tests share.
import json
import test_tabs { BoundingBox, BrowserTab, css, open_blank_tab, open_tab, wait }
import ./rules/link
import ./rules/method { Call }
import ./rules/piece { Piece }
import ./rules/shelf { Shelf }
import ./state/speaker { Speaker }

// The calls under the leads, with a letter for each call point.
pub fn calls(tab: BrowserTab) -> Text {
  tab.texts(css(".spot")).map(label => if label == "+" { "P" } else { "{label[..1]}" }).join("")
}

pub fn verdict(tab: BrowserTab) -> Text { tab.texts(css(".verdict h2")).join("") }

pub fn row(tab: BrowserTab, number: Int) -> Text { tab.texts(css("#row-{number} .bells")).join("") }

pub fn enter(tab: BrowserTab, field: Str, text: Str) {
  tab.type(field, text)
  tab.press("enter")
}

pub fn open_piece(tab: BrowserTab, submenu: Str, title: Str) {
  tab.click("Pieces")
  tab.click(submenu)
  tab.click(css("[role=menuitem]", showing: title))
}

pub fn link_to(piece: Piece) -> Text { "/#{link.fragment_for(piece)}" }

pub fn from_link(piece: Piece) -> BrowserTab { open_tab(link_to(piece)) }

// The page as it opens at this address, with this text in place of the saved pieces.
pub fn from_stored_text(text: Str, address: Str = "/") -> BrowserTab {
  tab = open_blank_tab()
  tab.store(:local, "pieces", text)
  tab.visit(address)
  tab
}

pub fn from_save(piece: Piece) -> BrowserTab {
  from_stored_text(json.encode(Shelf { open: piece }))
}

pub fn in_method(title: Str) -> BrowserTab {
  tab = open_tab("/")
  open_piece(tab, "New, in a method", title)
  tab
}

// The first piece, with the pattern's panel showing.
pub fn in_pattern_panel() -> BrowserTab {
  tab = open_tab("/")
  tab.click("Pattern")
  tab
}

// The first piece, once its endings are listed.
pub fn with_endings_listed() -> BrowserTab {
  tab = open_tab("/")
  wait(1s)
  tab
}

// The first piece in a window of this size, once its endings are listed.
pub fn in_window(width: Int, height: Int) -> BrowserTab {
  tab = open_tab("/")
  tab.resize(width, height)
  wait(100ms)
  tab
}

// A suggested ending, or what a selector matches inside it.
pub fn ending(number: Int, part: Str = "") -> Text {
  css("li:nth-child({number}) > .ending {part}")
}

// A place to aim at, measured from the page's corner. It stays behind if what was there moves.
pub data Aim { x: F64, y: F64 }

pub fn aim_at(tab: BrowserTab, target: Str) -> Aim {
  (box, page) = (tab.bounding_box(target), tab.bounding_box(css(".app")))
  Aim { x: box.x - page.x + box.width / 2.0, y: box.y - page.y + box.height / 2.0 }
}

// The place that's this many pixels from the corner of what the selector matches.
pub fn aim_in(tab: BrowserTab, selector: Str, x: F64, y: F64) -> Aim {
  (box, page) = (tab.bounding_box(css(selector)), tab.bounding_box(css(".app")))
  Aim { x: box.x - page.x + x, y: box.y - page.y + y }
}

// Presses and drags a step at a time, so that a test can look at the page in between.
pub type Hand = mouse | finger

pub fn Hand.press(self, tab: BrowserTab, aim: Aim) {
  match self {
    :mouse => {
      tab.point_at(css(".app"), aim.x, aim.y)
      wait(50ms)
      tab.pointer_down()
    }
    :finger => tab.finger_down(css(".app"), aim.x, aim.y)
  }

  wait(50ms)
}

pub fn Hand.move(self, tab: BrowserTab, aim: Aim) {
  match self {
    :mouse => tab.point_at(css(".app"), aim.x, aim.y)
    :finger => tab.finger_move(css(".app"), aim.x, aim.y)
  }
}

// Lifts a call, and holds it at the aim.
pub fn Hand.carry(self, tab: BrowserTab, call: Str, aim: Aim) {
  @press(tab, aim_at(tab, call))
  @move(tab, aim)
}

pub fn Hand.release(self, tab: BrowserTab) {
  match self {
    :mouse => tab.pointer_up()
    :finger => tab.finger_up()
  }
}

// For some frames, all that the selector matches is just where it was.
pub fn expect_still(tab: BrowserTab, selector: Str, before: [BoundingBox]) {
  for _ in 0..4 {
    expect tab.bounding_boxes(css(selector)) == before
    wait(17ms)
  }
}

pub fn outcome(tab: BrowserTab) -> Text { tab.texts(css(".verdict h2, #length")).join(": ") }

// It's none until the first edit.
pub fn stored_text(tab: BrowserTab) -> Text? { tab.stored(:local, "pieces") }

pub fn saved_shelf(tab: BrowserTab) -> Shelf { json.decode<Shelf>(stored_text(tab) else "") }

pub fn saved_piece(tab: BrowserTab) -> Piece { saved_shelf(tab).open }

// The timeline draws only the leads near the window, so this reads what was saved.
pub fn leads_with(tab: BrowserTab, call: Call) -> List<Int> {
  piece = saved_piece(tab)
  piece.calls.keys().filter(spot => piece.calls[spot] == call).map(spot => spot.lead + 1).sorted()
}

pub data Silence {}

pub Silence is Speaker {
  fn wake(self) {}

  fn strike(self, _frequency: F64, _delay: Duration) {}
}

// The pitches of six bells in D major, to the nearest hertz.
const pitches = [494.0, 441.0, 392.0, 370.0, 330.0, 294.0]

// The bells that have struck so far, told by their pitch.
pub fn heard() -> Text {
  bells = Speaker.strike.calls.map(call => (pitches.find(call.args.frequency.round()) else -1) + 1)
  bells.map(bell => "{bell}").join("")
}
