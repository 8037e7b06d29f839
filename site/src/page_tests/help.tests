// The dialog that explains the game.
import test_tabs { css }

import ./helpers/playing { open_field }

with test_tabs

test "the help says what each length of word is worth" {
  tab = open_field("1")
  tab.click(css("button[aria-label='How to play']"))
  expect tab.texts(css(".scale dd")) == ["3", "6", "10", "15", "21", "28"]
  tab.click("Back to the field")
  expect tab.count(css("dialog")) == 0
}
