// Reads back what the page shows.
import test_tabs { BrowserTab, TestColor, css, role, wait }

import ./playing { square }

pub fn spellings(tab: BrowserTab) -> List<Text> { tab.texts(css(".spelling")) }

pub fn outcomes(tab: BrowserTab) -> List<Text> { tab.texts(css(".outcome")) }

pub fn tally(tab: BrowserTab) -> Text { tab.texts(css(".tally")).join("") }

pub const no_spot = "A spare pane needs an empty spot on a lane."

pub fn refusals(tab: BrowserTab) -> List<Text> { tab.texts(css(".refusal p")) }

// Reads the refusal, and waits for it to go.
pub fn said(tab: BrowserTab) -> Text {
  texts = refusals(tab)
  wait(4s)
  texts.join(" ")
}

// The labels of the beams' padlock buttons.
pub fn padlocks(tab: BrowserTab) -> Text {
  [1, 2, 3, 4]
    .flat_map(beam => ["Lock beam {beam}", "Unlock beam {beam}"])
    .filter(label => tab.is_visible(role(:button, label)))
    .join(", ")
}

// The squares that show a padlock, which have to be those that a screen reader calls locked.
pub fn locked_squares(tab: BrowserTab) -> Text {
  names = ["A", "B", "C", "D", "E"].flat_map(column => [1, 2, 3, 4, 5].map(row => "{column}{row}"))
  called_locked = names.filter(name => tab.name_of(square(name)).ends_with(", locked"))
  expect tab.count(css(".padlock svg")) == called_locked.size
  expect tab.count(css(".square[aria-label$=', locked'] .padlock svg")) == called_locked.size
  called_locked.join(" ")
}

pub fn is_empty_handed(tab: BrowserTab) -> Bool {
  tab.count(css(".free, [aria-pressed=true]")) == 0
}

pub fn hints(tab: BrowserTab) -> List<Text> { tab.texts(css(".hint")) }

pub fn clue(tab: BrowserTab) -> Text { tab.texts(css(".clue .says")).join("") }

pub fn word_count(tab: BrowserTab) -> Text { tab.texts(css(".hunt button")).join("") }

// Opens the word book, reads what the selector finds there, and closes it.
pub fn in_book(tab: BrowserTab, selector: Str) -> Text {
  tab.click(css(".hunt button"))
  found = tab.texts(css(".book {selector}")).join(" ")
  tab.click("Close")
  found
}

pub fn found_words(tab: BrowserTab) -> Text { in_book(tab, ".found .word") }

pub fn helped_words(tab: BrowserTab) -> Text { in_book(tab, ".helped .word") }

pub const coral = TestColor { r: 255, g: 128, b: 120, a: 255 }

// The canvas's color in a square, at an offset from its middle that's a share of its width.
pub fn color_in(tab: BrowserTab, name: Str, right: F64 = 0.0, down: F64 = 0.0) -> TestColor {
  canvas = tab.bounding_box(css("#field"))
  box = tab.bounding_box(square(name))
  x = box.x - canvas.x + box.width * (0.5 + right)
  y = box.y - canvas.y + box.height * (0.5 + down)
  tab.color_at(css("#field"), x, y)
}
