// What a tab does when it hears of another's play.
import test_tabs { css }

import ./helpers/playing {
  ask_for_clues, click_squares, deliver_rag, deliver_wit, open_field, open_with_rag_locked,
  open_with_rang, press_bulb, square,
}
import ./helpers/reading { clue, is_empty_handed, padlocks, spellings, word_count }
import ./helpers/saving { read_save, write_save }

with test_tabs

test "two tabs play on the same field without undoing each other" {
  set_time_limit(120s)
  first = open_field("1")
  second = open_field("1")
  click_squares(first, "A5")
  deliver_wit(second)
  click_squares(first, "A3")
  expect spellings(first) == ["WIT", "RAG"] and spellings(second) == ["WIT", "RAG"]
}

test "two tabs keep each other's help marks and words" {
  set_time_limit(120s)
  (first, second) = (open_field("1"), open_field("1"))
  press_bulb(first, 1, 2)
  press_bulb(second, 2, 2)
  deliver_rag(first)
  deliver_wit(second)
  for tab in [first, second] {
    expect word_count(tab) == "Words found: 2 of 10 (2 with help)"
  }
}

test "a spare that Undo or another tab puts back on the field is no longer in the hand" {
  tab = open_field("1")
  tab.drag("Spare N", square("A4"))
  placed = read_save(tab)
  click_squares(tab, "A4")
  if each(true, false) { tab.click("Undo") } else { write_save(tab, placed) }
  click_squares(tab, "B1")
  expect tab.is_visible("A4: spare N") and tab.is_visible("B1: empty")
}

test "Escape leaves a spare in the tray if another tab has taken its spot" {
  set_time_limit(120s)
  tab = open_with_rang()
  click_squares(tab, "A4")
  open_field("1").drag("Spare L", square("A4"))
  tab.press("escape")
  expect tab.count(css(".square.spare")) == 1 and tab.is_visible("A4: spare L")
  expect is_empty_handed(tab)
}

test "another tab ignores a lock, which opens if it changes that beam, and a reload drops it" {
  set_time_limit(120s)
  tab = open_with_rag_locked()
  other = open_field("1")
  expect padlocks(other) == "Lock beam 2"
  click_squares(other, "E1")
  expect padlocks(tab) == "Unlock beam 2"
  click_squares(other, "A3")
  for either in [tab, other] {
    expect either.is_visible("A3: mirror, west to east") and padlocks(either) == ""
  }

  click_squares(other, "A3 A3 A3")
  tab.click("Lock beam 2")
  tab.reload()
  expect spellings(tab)[1] == "RAG" and padlocks(tab) == "Lock beam 2"
}

test "the way keeps up with another tab, and a tie goes to the lowest beam" {
  set_time_limit(120s)
  (tab, other) = (open_field("10"), open_field("10"))
  ask_for_clues(tab, 4, 3)
  expect clue(tab) == "Beam 3 can bring BEAN. Turn E7 to the dashes."
  click_squares(other, "C3")
  expect clue(tab) == "Beam 2 can bring BEAN. Turn E7 to the dashes."
  click_squares(other, "C3")
  expect clue(tab) == "Beam 2 can bring BEAN. Turn C3, E7 to the dashes."
  click_squares(other, "C3 C3 E7 E7 E7")
  expect spellings(tab)[2] == "BEAN" and clue(tab) == ""
}
