import test_tabs { css, wait }

import ./page_tests/helpers/playing {
  click_squares, deliver_rag, deliver_wit, open_field, press_bulb, square,
}
import ./page_tests/helpers/reading { color_in, coral, hints, outcomes, spellings }

with test_tabs

test "a beam's hints say a little more each time, and are left behind with their field" {
  tab = open_field("1")
  for text in [
    "Try 3 letters, starting with R.",
    "Try RAG. Dashes mark the mirrors to turn.",
    "A spare turns RAG into RANG.",
  ] {
    press_bulb(tab, 2, 1)
    expect hints(tab) == [text]
  }

  tab.click("Hide the hint for beam 2")
  deliver_wit(tab)
  press_bulb(tab, 1, 1)
  expect hints(tab) == ["Press again to have a word spelled out."]
  press_bulb(tab, 1, 1)
  expect hints(tab) == ["A spare turns WIT into WILT."]
  tab.click("Fields")
  tab.click("Wick End, 0 stars")
  expect hints(tab) == []
}

test "a hinted mirror is marked with the tilt that it needs, until it has it" {
  tab = open_field("1")
  for is_marked in [false, true] {
    press_bulb(tab, 2, 1)
    wait(600ms)
    expect (color_in(tab, "A3", right: 0.29, down: -0.29) == coral) == is_marked
  }

  click_squares(tab, "A3")
  wait(600ms)
  expect color_in(tab, "A3", right: 0.29, down: -0.29) != coral
}

test "the first field's advice follows the player" {
  tab = open_field("1")
  expect tab.has_text(css(".coach"), "Click a mirror")
  deliver_rag(tab)
  expect tab.has_text(css(".coach"), "the other beam")
  deliver_wit(tab)
  expect tab.has_text(css(".coach"), "spare panes")
}

test "a hint follows the spare that's in its word's way" {
  tab = open_field("1")
  tab.drag("Spare L", square("A4"))
  press_bulb(tab, 2, 2)
  expect hints(tab)
    == ["Try RAG. Dashes mark the mirrors to turn. Then take the spare L out of the beam."]
  click_squares(tab, "A4")
  expect hints(tab) == ["Try RAG. Dashes mark the mirrors to turn."]
}

test "a beam that spells its word but misses the tower is told which mirrors to turn" {
  tab = open_field("3")
  click_squares(tab, "C1 E3 E3 E3")
  expect spellings(tab)[0] == "BUN" and outcomes(tab)[0] == "Leaves the field"
  press_bulb(tab, 1, 1)
  expect hints(tab) == ["Try BUN. Dashes mark the mirrors to turn."]
}
