// A hint or a clue names the locks that are in its way.
import test_tabs

import ./helpers/playing { ask_for_clues, click_squares, deliver_rag, open_field, press_bulb }
import ./helpers/reading { clue, hints, padlocks, spellings }

with test_tabs

test "the way names a lock that would refuse it, for as long as that's shut" {
  set_time_limit(120s)
  tab = open_field("1")
  deliver_rag(tab)
  tab.click("Lock beam 2")
  ask_for_clues(tab, 4, 3)
  expect clue(tab) == "Beam 1 can bring WIT. Turn C1, E1, E3 to the dashes."
  ask_for_clues(tab, 7, 3)
  expect clue(tab) == "Beam 2 can bring RANG. Move the N from the tray to A4. Unlock beam 2 first."
  ask_for_clues(tab, 2, 3)
  way = "Beam 2 can bring RAT. Turn A1, A3 to the dashes."
  expect clue(tab) == "{way} Unlock beam 2 first." and padlocks(tab) == "Unlock beam 2"
  tab.click("Unlock beam 2")
  expect clue(tab) == way
  tab.click("Lock beam 2")
  expect clue(tab) == "{way} Unlock beam 2 first."
}

test "of two locks, the way names just those that would refuse it" {
  set_time_limit(120s)
  tab = open_field("5")
  click_squares(tab, "A3 A3 A3 A7 C3 C7 E3 E3 E3 E5 G7")
  for button in ["Lock beam 2", "Lock beam 1"] { tab.click(button) }

  ask_for_clues(tab, 10, 3)
  expect clue(tab).contains("SHAME") and clue(tab).ends_with(". Unlock beam 1 first.")
  ask_for_clues(tab, 11, 3)
  expect clue(tab).contains("SPEAK") and clue(tab).ends_with(". Unlock beam 2 first.")
  ask_for_clues(tab, 4, 3)
  way = "Beam 2 can bring MASK. Turn C7, E5 to the dashes."
  expect clue(tab) == "{way} Unlock beams 1 and 2 first."
  tab.click("Unlock beam 1")
  expect clue(tab) == "{way} Unlock beam 2 first."
}

test "the hints that call for a move name the lock that would refuse it" {
  set_time_limit(120s)
  tab = open_field("1")
  click_squares(tab, "A5 A1 A1 A3 A3 A3 A3")
  expect spellings(tab)[1] == "RAT"
  tab.click("Lock beam 2")
  for text in [
    "Try 3 letters, starting with R.",
    "Try RAG. Dashes mark the mirrors to turn. Unlock beam 2 first.",
    "A spare turns RAG into RANG. Unlock beam 2 first.",
  ] {
    press_bulb(tab, 2, 1)
    expect hints(tab) == [text]
  }

  tab.click("Unlock beam 2")
  expect hints(tab) == ["A spare turns RAG into RANG."]
}
