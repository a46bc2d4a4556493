// Helpers that the page tests share.
import test_tabs { BrowserTab, css }
import ./state/speaker { Speaker }

// The calls under the leads, with a letter for each call point.
pub fn calls(tab: BrowserTab) -> Text {
  tab.texts(css(".spot")).map(label => if label == "+" { "P" } else { "{label[..1]}" }).join("")
}

pub fn verdict(tab: BrowserTab) -> Text { tab.texts(css(".verdict h2")).join("") }

pub fn row(tab: BrowserTab, number: Int) -> Text { tab.texts(css("#row-{number} .bells")).join("") }

pub fn enter(tab: BrowserTab, field: Str, text: Str) {
  tab.type(field, text)
  tab.press("enter")
}

pub fn open_piece(tab: BrowserTab, submenu: Str, title: Str) {
  tab.click("Pieces")
  tab.click(submenu)
  tab.click(css("[role=menuitem]", showing: title))
}

pub data Silence {}

pub Silence is Speaker {
  fn wake(self) {}

  fn strike(self, _frequency: F64, _delay: Duration) {}
}

// The pitches of six bells in D major, to the nearest hertz.
const pitches = [494.0, 441.0, 392.0, 370.0, 330.0, 294.0]

// The bells that have struck so far, told by their pitch.
pub fn heard() -> Text {
  bells = Speaker.strike.calls.map(call => (pitches.find(call.args.frequency.round()) else -1) + 1)
  bells.map(bell => "{bell}").join("")
}
