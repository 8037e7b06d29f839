// Finding every word of a field earns its medal.
import test_tabs { BrowserTab, css, role }

import ./helpers/playing { click_squares, open_field, put }
import ./helpers/reading { no_spot, refusals, word_count }
import ./helpers/saving { write_save }

with test_tabs

fn medal() -> Text { role(:img, "Medal for finding every word") }

const cheer = "Every word found! Wick End's medal is yours."

// This is on field 2, and leaves HID arriving.
fn find_all_but_hind(tab: BrowserTab) {
  click_squares(tab, "E1 E1 E1 E3")
  put(tab, "W", "B1")
  tab.click("Start over")
  click_squares(tab, "A5 A5 A5 C5")
  put(tab, "N", "B5")
  tab.click("Start over")
  click_squares(tab, "E1 E1 E1 E5 C5 C5 C5")
}

test "finding every word earns the medal without a win, and starting over keeps it" {
  set_time_limit(120s)
  tab = open_field("2")
  find_all_but_hind(tab)
  expect word_count(tab) == "Words found: 5 of 6" and not tab.is_visible(medal())
  put(tab, "N", "D5")
  expect word_count(tab) == "Words found: 6 of 6" and tab.is_visible(medal())
  expect tab.is_visible(cheer)
  tab.click("Start over")
  tab.reload()
  expect tab.is_visible(medal()) and not tab.is_visible(cheer)
  tab.click("Fields")
  expect tab.is_visible("Wick End, 1 star and the medal") and tab.count(css("a .medal")) == 1
}

test "an older save that has every word earns the medal as it opens, and new words don't cost it" {
  set_time_limit(120s)
  save = `{"records":{"2":{"letters":"HIKMID","words":["HIM","WHIM","KID","KIND","HID","HIND"]}}}`
  tab = open_field("1")
  write_save(tab, save)
  tab.click("Fields")
  tab.click("Wick End, 0 stars")
  expect tab.is_visible(medal()) and tab.is_visible(cheer)

  // This is how the save would stand if HIND had only just become a word.
  write_save(tab, save.replace(`,"HIND"`, ""))
  tab.reload()
  expect word_count(tab) == "Words found: 5 of 6" and tab.is_visible(medal())
  tab.visit("/?field=1")
  expect not tab.is_visible(medal())
}

test "a refusal doesn't take the place of the medal's notice" {
  set_time_limit(120s)
  tab = open_field("2")
  find_all_but_hind(tab)
  put(tab, "N", "D5")
  put(tab, "W", "B2")
  expect tab.is_visible(cheer) and refusals(tab) == [no_spot]
}
