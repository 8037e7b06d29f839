// Wins the first field as README.md tells a newcomer to. If this changes, so must that.
import test_tabs { css }

import ./helpers/playing { click_squares, open_field, put }
import ./helpers/reading { outcomes, spellings, tally, word_count }

with test_tabs

test "the first field is won click by click, and shows what README.md says" {
  set_time_limit(120s)
  tab = open_field("1")
  expect spellings(tab) == ["WW", "RA"] and tally(tab) == "0 of 12 windows lit"
  expect outcomes(tab) == ["Leaves the field", "Leaves the field"]
  expect tab.texts(css(".tray button")) == ["N", "L"]

  click_squares(tab, "A5 A3")
  expect spellings(tab)[1] == "RAG" and outcomes(tab)[1] == "Lights 3 windows"
  expect tally(tab) == "3 of 12 windows lit" and tab.texts(css(".met")) == ["One word"]

  click_squares(tab, "E3 E3 E1 C1 C1")
  expect spellings(tab)[0] == "WIT" and tally(tab) == "6 of 12 windows lit"
  expect tab.texts(css(".met")) == ["One word", "Every beam"]

  put(tab, "N", "A4")
  expect spellings(tab)[1] == "RANG" and outcomes(tab)[1] == "Lights 6 windows"
  expect tally(tab) == "9 of 12 windows lit"

  put(tab, "L", "D1")
  expect spellings(tab)[0] == "WILT" and tally(tab) == "12 of 12 windows lit"
  expect tab.texts(css(".met")) == ["One word", "Every beam", "Every window"]
  expect tab.is_visible("Firstlight is aglow!") and tab.is_visible("Next field")
  expect word_count(tab) == "Words found: 4 of 10"
}
