// The three clues to each of the book's words.
import test_tabs { BrowserTab, css, wait }

import ./helpers/playing {
  ask_for_clues, click_squares, open_field, press_bulb, put, win_first_field,
}
import ./helpers/reading {
  clue, color_in, coral, helped_words, in_book, outcomes, spellings, word_count,
}
import ./helpers/saving { read_save }

with test_tabs

test "three clues lead to a word, which closes them and counts as helped" {
  set_time_limit(120s)
  tab = open_field("1")
  win_first_field(tab)
  ask_for_clues(tab, 8, 1)
  expect clue(tab) == "It has 4 letters, and starts with R." and in_book(tab, ".helped") == ""
  tab.click("Next clue")
  expect clue(tab) == "The word is RANT." and helped_words(tab) == "RANT"
  tab.click("Next clue")
  expect clue(tab) == "Beam 2 can bring RANT. Turn A1, A3, C1 to the dashes."
  expect tab.texts(css(".clue .sr-only")) == [
    "A1 should run southwest to northeast. A3 should run south to north. C1 should run northwest to southeast.",
  ]
  click_squares(tab, "A1 A1")
  expect clue(tab) == "Beam 2 can bring RANT. Turn A3, C1 to the dashes."
  click_squares(tab, "A3 A3 A3 C1 C1")
  expect spellings(tab)[1] == "RANT" and outcomes(tab)[1] == "Lights 6 windows"
  expect clue(tab) == "" and word_count(tab) == "Words found: 5 of 10 (1 with help)"
  tab.click("Fields")
  expect tab.is_visible("Firstlight, 3 stars")
}

test "the way says what to do with each spare, and asking leaves the position and Undo alone" {
  set_time_limit(120s)
  tab = open_field("1")
  win_first_field(tab)
  saved = read_save(tab)
  ask_for_clues(tab, 5, 3)
  mirrors = "Beam 2 can bring RAIL. Turn A1, A3, C1, E3 to the dashes."
  expect clue(tab) == "{mirrors} The N on A4 must come out. Move the L from D1 to D3."
  expect read_save(tab) == saved
  tab.click("Undo")
  expect tab.is_visible("D1: empty")
  expect clue(tab) == "{mirrors} The N on A4 must come out. Move the L from the tray to D3."
  click_squares(tab, "A4")
  put(tab, "L", "D3")
  expect clue(tab) == mirrors
}

test "one clue is open at a time, in place of the hints, until it's dismissed or left behind" {
  set_time_limit(120s)
  tab = open_field("1")
  press_bulb(tab, 1, 1)
  expect tab.count(css(".hint")) == 1
  ask_for_clues(tab, 1, 2)
  expect clue(tab) == "The word is RAG." and tab.count(css(".hint")) == 0
  ask_for_clues(tab, 3, 1)
  expect clue(tab) == "It has 3 letters, and starts with W."
  ask_for_clues(tab, 3, 1)
  expect clue(tab) == "The word is WIG."
  tab.click("Dismiss the clue")
  expect clue(tab) == ""
  ask_for_clues(tab, 2, 3)
  tab.click("Fields")
  tab.click("Wick End, 0 stars")
  expect clue(tab) == ""
  tab.back()
  expect clue(tab) == "" and helped_words(tab) == "RAG RAT WIG"
}

test "the book and its clues work with the keys alone" {
  set_time_limit(120s)
  tab = open_field("1")
  tab.press_in("Words found: 0 of 10", "enter")
  for key in ["tab", "tab", "enter"] { tab.press(key) }

  expect tab.is_focused("Next clue") and clue(tab) == "It has 3 letters, and starts with R."
  tab.press("enter")
  expect clue(tab) == "The word is RAT."
  tab.press("enter")
  expect clue(tab).starts_with("Beam 2 can bring RAT.") and tab.is_focused(css(".clue"))
  for key in ["tab", "enter"] { tab.press(key) }

  expect clue(tab) == "" and tab.is_disabled("Undo")
}

const rising = (0.29, -0.29)
const falling = (0.29, 0.29)
const bracket = (-0.42, -0.3)
const cross = (0.16, -0.3)

// Which of the squares have beam 2's color at one of these offsets from their middles.
fn marked(tab: BrowserTab, squares: Str, offsets: [(F64, F64)]) -> Text {
  wait(600ms)
  squares.words()
    .list()
    .filter(
      name => offsets.any(((right, down)) => color_in(tab, name, right: right, down: down) == coral)
    )
    .join(" ")
}

test "the canvas marks each mirror's tilt, each spare to take up, and each spot, until it's done" {
  set_time_limit(120s)
  tab = open_field("1")
  tab.set_reduced_motion(true)
  win_first_field(tab)
  ask_for_clues(tab, 5, 3)
  expect marked(tab, "A1 C1 E1 E3 A5", [rising]) == "A1 E3"
  expect marked(tab, "A1 C1 E1 E3 A5", [falling]) == ""
  expect marked(tab, "B1 D1 D3 A4", [bracket]) == "D3"
  expect marked(tab, "B1 D1 D3 A4", [cross]) == "D1 A4"
  click_squares(tab, "A1 A1 A4")
  put(tab, "L", "D3")
  expect marked(tab, "A1", [rising]) == "" and marked(tab, "D1 D3 A4", [bracket, cross]) == ""
}
