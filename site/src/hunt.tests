import test_tabs { BrowserTab, css, role }

import ./page_tests/helpers/playing {
  ask_for_clues, click_squares, deliver_rag, deliver_wit, open_field, press_bulb, put,
  win_first_field,
}
import ./page_tests/helpers/reading {
  helped_words, hints, in_book, no_spot, outcomes, spellings, word_count,
}
import ./page_tests/helpers/saving { write_save }

with test_tabs

test "a word that a bulb spells out is helped at once, unless it has been found" {
  set_time_limit(120s)
  tab = open_field("1")
  ask_for_clues(tab, 1, 1)
  expect tab.has_text(css(".clue"), "starts with R")
  press_bulb(tab, 1, 1)
  expect helped_words(tab) == "" and tab.count(css(".clue")) == 0
  press_bulb(tab, 1, 1)
  expect tab.has_text(css(".hint"), "Try WIT.")
  tab.reload()
  expect in_book(tab, "li:not(.found) .word:not(.blanks)") == "WIT"
  expect word_count(tab) == "Words found: 0 of 10" and in_book(tab, ".with-help") == ""
  win_first_field(tab)
  press_bulb(tab, 1, 1)
  expect tab.has_text(css(".hint"), "WILT") and helped_words(tab) == "WIT"
  expect word_count(tab) == "Words found: 4 of 10 (1 with help)"
  expect in_book(tab, "li:has(.with-help) .word") == "WIT"
}

test "the last hint helps with both of its words" {
  set_time_limit(120s)
  tab = open_field("1")
  press_bulb(tab, 1, 2)
  press_bulb(tab, 2, 3)
  expect helped_words(tab) == "RAG WIT RANG"
}

test "a longer word that the player thinks of isn't helped, though a hint is open" {
  set_time_limit(120s)
  tab = open_field("1")
  press_bulb(tab, 1, 2)
  put(tab, "L", "D1")
  expect hints(tab)
    == ["Try WIT. Dashes mark the mirrors to turn. Your spare then makes it longer."]
  deliver_wit(tab)
  expect spellings(tab)[0] == "WILT" and outcomes(tab)[0] == "Lights 6 windows"
  expect word_count(tab) == "Words found: 1 of 10" and helped_words(tab) == "WIT"
}

test "a bulb's first press asks before it spells out a word that isn't found" {
  set_time_limit(120s)
  is_pressed_again = each(false, true)
  tab = open_field("1")
  deliver_rag(tab)
  press_bulb(tab, 2, 1)
  expect hints(tab) == ["Press again to have a word spelled out."]
  if is_pressed_again {
    press_bulb(tab, 2, 1)
    expect hints(tab) == ["A spare turns RAG into RANG."]
  }

  put(tab, "N", "A4")
  expect word_count(tab)
    == "Words found: 2 of 10{if is_pressed_again { " (1 with help)" } else { "" }}"
}

test "a bulb's first press spells out words that are found, and marks nothing" {
  set_time_limit(120s)
  tab = open_field("1")
  win_first_field(tab)
  press_bulb(tab, 2, 1)
  expect hints(tab) == ["A spare turns RAG into RANG."] and helped_words(tab) == ""
}

test "a hint that's left open gives nothing away on the next field" {
  set_time_limit(120s)
  tab = open_field("1")
  press_bulb(tab, 1, 3)
  tab.click("Fields")
  tab.click("Wick End, 0 stars")
  expect helped_words(tab) == ""
  tab.back()
  expect helped_words(tab) == "WIT WILT" and tab.count(css(".hint")) == 0
}

fn medal() -> Text { role(:img, "Medal for finding every word") }

const cheer = "Every word found! Wick End's medal is yours."

// This is on field 2, and leaves HID arriving.
fn find_all_but_hind(tab: BrowserTab) {
  click_squares(tab, "E1 E1 E1 E3")
  put(tab, "W", "B1")
  tab.click("Start over")
  click_squares(tab, "A5 A5 A5 C5")
  put(tab, "N", "B5")
  tab.click("Start over")
  click_squares(tab, "E1 E1 E1 E5 C5 C5 C5")
}

test "finding every word earns the medal without a win, and starting over keeps it" {
  set_time_limit(120s)
  tab = open_field("2")
  find_all_but_hind(tab)
  expect word_count(tab) == "Words found: 5 of 6" and not tab.is_visible(medal())
  put(tab, "N", "D5")
  expect word_count(tab) == "Words found: 6 of 6" and tab.is_visible(medal())
  expect tab.is_visible(cheer)
  tab.click("Start over")
  tab.reload()
  expect tab.is_visible(medal()) and not tab.is_visible(cheer)
  tab.click("Fields")
  expect tab.is_visible("Wick End, 1 star and the medal") and tab.count(css("a .medal")) == 1
}

test "an older save that has every word earns the medal as it opens, and new words don't cost it" {
  set_time_limit(120s)
  save = `{"records":{"2":{"letters":"HIKMID","words":["HIM","WHIM","KID","KIND","HID","HIND"]}}}`
  tab = open_field("1")
  write_save(tab, save)
  tab.click("Fields")
  tab.click("Wick End, 0 stars")
  expect tab.is_visible(medal()) and tab.is_visible(cheer)

  // This is how the save would stand if HIND had only just become a word.
  write_save(tab, save.replace(`,"HIND"`, ""))
  tab.reload()
  expect word_count(tab) == "Words found: 5 of 6" and tab.is_visible(medal())
  tab.visit("/?field=1")
  expect not tab.is_visible(medal())
}

test "the hint that was kept back comes next whatever has moved, and then the bulb starts afresh" {
  set_time_limit(120s)
  tab = open_field("1")
  deliver_rag(tab)
  press_bulb(tab, 2, 1)
  expect hints(tab) == ["Press again to have a word spelled out."]
  click_squares(tab, "A3")
  expect spellings(tab)[1] == "RAAR" and hints(tab) == ["Press again to have a word spelled out."]
  press_bulb(tab, 2, 1)
  expect hints(tab) == ["A spare turns RAG into RANG."] and helped_words(tab) == "RANG"
  tab.click("Hide the hint for beam 2")
  press_bulb(tab, 2, 1)
  expect hints(tab) == ["Try 3 letters, starting with R."]
}

test "a refusal doesn't take the place of the medal's notice" {
  set_time_limit(120s)
  tab = open_field("2")
  find_all_but_hind(tab)
  put(tab, "N", "D5")
  put(tab, "W", "B2")
  expect tab.is_visible(cheer) and tab.is_visible(no_spot)
}
