import test_tabs { BrowserTab, TestColor, css, wait }

import ../playing { click_squares, deliver_rag, deliver_wit, open_field, tally }

with test_tabs

// Counts the patches of lamplight along the ground floor, and then along the floor above it.
fn lit_windows(tab: BrowserTab) -> Int {
  wait(1s)
  var count = 0, was_lit = false
  for y in [140.0, 115.0] {
    for x in 680..1060 by 8 {
      is_lit = tab.color_at(css("#town"), F64(x), y)
        is TestColor { r: 253..=255, g: 212..=216, b: 118..=122, .. }
      if is_lit and not was_lit { count += 1 }
      was_lit = is_lit
    }
  }

  count
}

test "the town lights as many windows as the tally says, and darkens when a word is lost" {
  set_time_limit(120s)
  tab = open_field("1")
  expect tally(tab) == "0 of 12 windows lit" and lit_windows(tab) == 0
  expect tab.texts(css(".met")) == []
  deliver_rag(tab)
  deliver_wit(tab)
  expect tally(tab) == "6 of 12 windows lit" and lit_windows(tab) == 6
  expect tab.texts(css(".met")) == ["One word", "Every beam"]
  click_squares(tab, "A5")
  expect tally(tab) == "3 of 12 windows lit" and lit_windows(tab) == 3
  expect tab.texts(css(".met")) == ["One word"]
  expect tab.bounding_box(css(".meter div")).width * 4.0 == tab.bounding_box(css(".meter")).width
}
