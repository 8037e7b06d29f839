import test_tabs { css, wait }

import ./playing {
  click_squares, deliver_rag, deliver_wit, open_field, outcomes, spellings, square,
}

with test_tabs

test "each beam's letters and fate follow the mirrors" {
  tab = open_field("1")
  expect spellings(tab) == ["WW", "RA"]
  expect outcomes(tab) == ["Leaves the field", "Leaves the field"]
  deliver_rag(tab)
  expect spellings(tab) == ["WW", "RAG"]
  expect outcomes(tab) == ["Leaves the field", "Lights 3 windows"]
  click_squares(tab, "E3")
  expect spellings(tab) == ["W", "RAG"]
  expect outcomes(tab) == ["Too short for the tower", "Lights 3 windows"]
}

test "a click turns a mirror clockwise, and a right click turns it back" {
  tab = open_field("1")
  tab.click("A3: mirror, south to north")
  tab.right_click("A3: mirror, southwest to northeast")
  tab.right_click("A3: mirror, south to north")
  expect tab.is_visible("A3: mirror, northwest to southeast")
}
