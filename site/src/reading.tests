// Helpers that read the page back, for the page tests.
import test_tabs { BrowserTab, css }

// The calls under the leads, with a letter for each call point.
pub fn calls(tab: BrowserTab) -> Text {
  tab.texts(css(".spot")).map(label => if label == "+" { "P" } else { "{label[..1]}" }).join("")
}

pub fn verdict(tab: BrowserTab) -> Text { tab.texts(css(".verdict h2")).join("") }

pub fn row(tab: BrowserTab, number: Int) -> Text { tab.texts(css("#row-{number} .bells")).join("") }
