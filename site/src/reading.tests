// The steps by which the page tests read the page. They call a station by its label, such as
// "Rinse".
import test_tabs { BrowserTab, css, role }

// The line under the controls, which has the advice or the reason for a refusal.
pub fn advice(tab: BrowserTab) -> Text { only_text(tab, ".coach p") }

// A bath's timer, or its safe span if it's unused.
pub fn timer(tab: BrowserTab, bath: Str) -> Text { only_text(tab, "{selector_of(bath)} .time") }

// Whichever a station has of its strength, the paper that's next, and its timer.
pub fn readout(tab: BrowserTab, station: Str) -> Text {
  parts = [".strength", ".next", ".time"]
  parts.flat_map(part => tab.texts(css("{selector_of(station)} {part}"))).join(", ")
}

pub fn tells_of_failed_save(tab: BrowserTab) -> Bool {
  ["Couldn't save", "couldn't be saved"].any(words => tab.count(role(:alert), showing: words) == 1)
}

// All that a strip's close-up says, and the file that it saves.
pub data CloseUp { words: Text, file: Text }

// Opens the close-up of a customer's strip, saves the strip, and closes the close-up again.
pub fn close_up(tab: BrowserTab, name: Str) -> CloseUp {
  for button in ["Look at {name}'s strip", "Save"] { tab.click(button) }
  words = only_text(tab, "dialog")
  file = tab.downloads().last()?.text() else panic("Save downloaded nothing")
  tab.click("Close")
  CloseUp { words, file }
}

fn selector_of(station: Str) -> Text { "#station-{station.lower_ascii()}" }

fn only_text(tab: BrowserTab, selector: Str) -> Text {
  texts = tab.texts(css(selector))
  expect texts.size == 1
  texts[0]
}
