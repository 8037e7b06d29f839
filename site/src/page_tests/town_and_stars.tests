// The windows that are lit, and the stars that go with them.
import test_tabs { BrowserTab, TestColor, css, wait }

import ./helpers/playing { click_squares, deliver_rag, deliver_wit, open_field, put }
import ./helpers/reading { spellings, tally }

with test_tabs

// Counts the patches of lamplight along the ground floor, and then along the floor above it.
fn lit_windows(tab: BrowserTab) -> Int {
  wait(1s)
  var count = 0, was_lit = false
  for y in [140.0, 115.0] {
    for x in 680..1060 by 8 {
      is_lit = tab.color_at(css("#town"), F64(x), y)
        is TestColor { r: 253..=255, g: 212..=216, b: 118..=122, .. }
      if is_lit and not was_lit { count += 1 }
      was_lit = is_lit
    }
  }

  count
}

test "the town lights as many windows as the tally says, and darkens when a word is lost" {
  set_time_limit(120s)
  tab = open_field("1")
  expect tally(tab) == "0 of 12 windows lit" and lit_windows(tab) == 0
  expect tab.texts(css(".met")) == []
  deliver_rag(tab)
  deliver_wit(tab)
  expect tally(tab) == "6 of 12 windows lit" and lit_windows(tab) == 6
  expect tab.texts(css(".met")) == ["One word", "Every beam"]
  click_squares(tab, "A5")
  expect tally(tab) == "3 of 12 windows lit" and lit_windows(tab) == 3
  expect tab.texts(css(".met")) == ["One word"]
  expect tab.bounding_box(css(".meter div")).width * 4.0 == tab.bounding_box(css(".meter")).width
}

test "words that light more than the whole town win it, and the surplus is shown" {
  set_time_limit(120s)
  tab = open_field("16")
  click_squares(tab, "A7 A9 C7 C7 E1 E3 E3 E7 E7 E7 E9 E9 E9 G1 G1 G3 G3 G7 G9")
  put(tab, "S", "E6")
  put(tab, "R", "E8")
  expect spellings(tab) == ["FORT", "DREADS", "LEAN"]
  expect tally(tab) == "26 of 26 windows lit, and light for 1 more"
  expect tab.is_visible("Gloaming is aglow!")
}
