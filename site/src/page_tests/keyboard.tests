// Playing with the keys alone.
import test_tabs

import ./helpers/playing { open_field, square }
import ./helpers/reading { spellings }

with test_tabs

test "a word can be delivered and lengthened with the keys alone" {
  tab = open_field("1")
  for key in "left down down down down down enter up up space down".words() { tab.press(key) }

  expect spellings(tab) == ["WW", "RAG"] and tab.is_focused(square("A4"))
  for key in ["2", "escape", "enter"] { tab.press(key) }

  expect tab.is_visible("A4: empty")
  for key in ["1", "enter"] { tab.press(key) }

  expect spellings(tab) == ["WW", "RANG"]
  tab.press("ctrl+z")
  expect spellings(tab) == ["WW", "RAG"]
  tab.press("ctrl+shift+z")
  expect spellings(tab) == ["WW", "RANG"]
  tab.press_in(square("A5"), "shift+enter")
  expect tab.is_visible("A5: mirror, west to east")
}
