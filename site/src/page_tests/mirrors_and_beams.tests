// Turning the mirrors, and what the page then says of each beam.
import test_tabs

import ./helpers/playing { click_squares, deliver_rag, open_field, square }
import ./helpers/reading { outcomes, padlocks, spellings, tally }

with test_tabs

test "each beam's letters and fate follow the mirrors" {
  tab = open_field("1")
  expect spellings(tab) == ["WW", "RA"]
  expect outcomes(tab) == ["Leaves the field", "Leaves the field"]
  deliver_rag(tab)
  expect spellings(tab) == ["WW", "RAG"]
  expect outcomes(tab) == ["Leaves the field", "Lights 3 windows"]
  click_squares(tab, "E3")
  expect spellings(tab) == ["W", "RAG"]
  expect outcomes(tab) == ["Too short for the tower", "Lights 3 windows"]
}

test "a beam that loops shows one lap, lights nothing and can't be locked" {
  tab = open_field("5")
  click_squares(tab, "A7")
  expect spellings(tab) == ["SSAEEA", "MEL"]
  expect outcomes(tab) == ["Loops forever", "Leaves the field"]
  expect padlocks(tab) == "" and tally(tab) == "0 of 20 windows lit"
}

test "a click turns a mirror clockwise, and a right click turns it back" {
  tab = open_field("1")
  tab.click("A3: mirror, south to north")
  tab.right_click("A3: mirror, southwest to northeast")
  tab.right_click("A3: mirror, south to north")
  expect tab.is_visible("A3: mirror, northwest to southeast")
}

test "a press that slides off a mirror doesn't turn it" {
  tab = open_field("1")
  tab.drag(square("A3"), square("B1"))
  expect tab.is_visible("A3: mirror, south to north")
}
