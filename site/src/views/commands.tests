import test_tabs { css }

import ../page_tests/helpers/playing { begin_drag, deliver_rag, open_field, square }
import ../page_tests/helpers/reading { spellings }

with test_tabs

test "a word can be delivered and lengthened with the keys alone" {
  tab = open_field("1")
  for key in "left down down down down down enter up up space down".words() { tab.press(key) }

  expect spellings(tab) == ["WW", "RAG"] and tab.is_focused(square("A4"))
  for key in ["2", "escape", "enter"] { tab.press(key) }

  expect tab.is_visible("A4: empty")
  for key in ["1", "enter"] { tab.press(key) }

  expect spellings(tab) == ["WW", "RANG"]
  tab.press("ctrl+z")
  expect spellings(tab) == ["WW", "RAG"]
  tab.press("ctrl+shift+z")
  expect spellings(tab) == ["WW", "RANG"]
  tab.press_in(square("A5"), "shift+enter")
  expect tab.is_visible("A5: mirror, west to east")
}

test "Escape abandons a drag" {
  tab = open_field("1")
  begin_drag(tab, "Spare N", square("A4"))
  tab.press("escape")
  tab.pointer_up()
  expect tab.is_visible("A4: empty") and tab.count(css(".free")) == 0
}

test "starting over can be undone, but not from another field" {
  tab = open_field("1")
  expect tab.is_disabled("Undo") and tab.is_disabled("Start over")
  deliver_rag(tab)
  tab.click("Start over")
  expect spellings(tab) == ["WW", "RA"]
  tab.click("Undo")
  expect spellings(tab) == ["WW", "RAG"]
  tab.click("Fields")
  tab.click("Wick End, 0 stars")
  expect tab.is_disabled("Undo") and tab.is_disabled("Redo")
}

test "the help says what each length of word is worth" {
  tab = open_field("1")
  tab.click(css("button[aria-label='How to play']"))
  expect tab.texts(css(".scale dd")) == ["3", "6", "10", "15", "21", "28"]
  tab.click("Back to the field")
  expect tab.count(css("dialog")) == 0
}
