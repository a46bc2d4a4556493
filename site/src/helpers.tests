// Helpers that the page tests share.
import json
import test_tabs { BrowserTab, css, open_tab }
import ./rules/method { Call }
import ./rules/shelf { Shelf }
import ./state/speaker { Speaker }

// The calls under the leads, with a letter for each call point.
pub fn calls(tab: BrowserTab) -> Text {
  tab.texts(css(".spot")).map(label => if label == "+" { "P" } else { "{label[..1]}" }).join("")
}

pub fn verdict(tab: BrowserTab) -> Text { tab.texts(css(".verdict h2")).join("") }

pub fn row(tab: BrowserTab, number: Int) -> Text { tab.texts(css("#row-{number} .bells")).join("") }

pub fn enter(tab: BrowserTab, field: Str, text: Str) {
  tab.type(field, text)
  tab.press("enter")
}

pub fn open_piece(tab: BrowserTab, submenu: Str, title: Str) {
  tab.click("Pieces")
  tab.click(submenu)
  tab.click(css("[role=menuitem]", showing: title))
}

pub fn in_method(title: Str) -> BrowserTab {
  tab = open_tab("/")
  open_piece(tab, "New, in a method", title)
  tab
}

pub fn outcome(tab: BrowserTab) -> Text { tab.texts(css(".verdict h2, #length")).join(": ") }

// The timeline draws only the leads near the window, so this reads what was saved.
pub fn leads_with(tab: BrowserTab, call: Call) -> List<Int> {
  piece = json.decode<Shelf>(tab.stored(:local, "pieces") else "").open
  piece.calls.keys().filter(spot => piece.calls[spot] == call).map(spot => spot.lead + 1).sorted()
}

pub data Silence {}

pub Silence is Speaker {
  fn wake(self) {}

  fn strike(self, _frequency: F64, _delay: Duration) {}
}

// The pitches of six bells in D major, to the nearest hertz.
const pitches = [494.0, 441.0, 392.0, 370.0, 330.0, 294.0]

// The bells that have struck so far, told by their pitch.
pub fn heard() -> Text {
  bells = Speaker.strike.calls.map(call => (pitches.find(call.args.frequency.round()) else -1) + 1)
  bells.map(bell => "{bell}").join("")
}
