import test_tabs { TestColor, css, wait }

import ./page_tests/helpers/playing { click_squares, deliver_rag, open_field, square }
import ./page_tests/helpers/reading { color_in, coral, outcomes, padlocks, spellings, tally }

with test_tabs

const gold = TestColor { r: 255, g: 200, b: 69, a: 255 }
const white = TestColor { r: 255, g: 255, b: 255, a: 255 }
const lane = TestColor { r: 29, g: 23, b: 48, a: 255 }
const silver = TestColor { r: 147, g: 167, b: 208, a: 255 }
const brass = TestColor { r: 224, g: 178, b: 102, a: 255 }

test "each beam's letters and fate follow the mirrors" {
  tab = open_field("1")
  expect spellings(tab) == ["WW", "RA"]
  expect outcomes(tab) == ["Leaves the field", "Leaves the field"]
  deliver_rag(tab)
  expect spellings(tab) == ["WW", "RAG"]
  expect outcomes(tab) == ["Leaves the field", "Lights 3 windows"]
  click_squares(tab, "E3")
  expect spellings(tab) == ["W", "RAG"]
  expect outcomes(tab) == ["Too short for the tower", "Lights 3 windows"]
}

test "a click turns a mirror clockwise, and a right click turns it back" {
  tab = open_field("1")
  tab.click("A3: mirror, south to north")
  tab.right_click("A3: mirror, southwest to northeast")
  tab.right_click("A3: mirror, south to north")
  expect tab.is_visible("A3: mirror, northwest to southeast")
}

test "the canvas shows each beam where it goes, with a white core once it's accepted" {
  tab = open_field("1")
  tab.set_reduced_motion(true)
  wait(300ms)
  expect color_in(tab, "D3", right: 0.2) == lane and color_in(tab, "A2", down: 0.2) == lane
  click_squares(tab, "E3 A5")
  wait(300ms)
  expect color_in(tab, "D3", right: 0.2) == gold and color_in(tab, "A2", down: 0.2) == coral
  expect color_in(tab, "A4") == coral
  click_squares(tab, "A3")
  wait(300ms)
  expect color_in(tab, "A2", down: 0.2) == lane and color_in(tab, "A4") == white
}

test "a pane is framed in the color of the beam that crosses it" {
  tab = open_field("1")
  wait(1s)
  expect color_in(tab, "E4", right: 0.32) == gold and color_in(tab, "B5", down: 0.32) == coral
  expect color_in(tab, "E2", right: 0.32) != gold
}

test "each pane is drawn with its own letter" {
  tab = open_field("1")
  tab.drag("Spare L", square("B1"))
  wait(1s)

  // In any font, an I and a T have ink in the very middle, and an L has none just right of it.
  ink = TestColor { r: 204, g: 214, b: 244, a: 255 }
  expect color_in(tab, "E2") == ink and color_in(tab, "C2") == ink
  expect color_in(tab, "B1", right: 0.06) != ink
  expect color_in(tab, "B1", right: 0.36) == brass
}

test "a mirror is drawn at the tilt that it has" {
  tab = open_field("1")
  for (right, down) in [(0.2, -0.2), (0.3, 0.0), (0.2, 0.2), (0.0, 0.3)] {
    expect color_in(tab, "A3", right: right, down: down) != silver
    click_squares(tab, "A3")
    wait(600ms)
    expect color_in(tab, "A3", right: right, down: down) == silver
  }
}

test "the largest field, its beams and its spares fit a phone together" {
  tab = open_field("20")
  tab.resize(360, 800)
  expect not tab.overflows_horizontally(css("html"))
  tray = tab.bounding_box(css(".tray"))
  expect tray.y + tray.height <= 800.0
}

test "muting is remembered" {
  tab = open_field("1")
  tab.click("Mute")
  tab.reload()
  expect tab.is_visible("Unmute")
}

test "random play never breaks the page" {
  set_time_limit(120s)
  open_field("6").run_random_steps(40)
}

test "a beam that loops shows one lap, lights nothing and can't be locked" {
  tab = open_field("5")
  click_squares(tab, "A7")
  expect spellings(tab) == ["SSAEEA", "MEL"]
  expect outcomes(tab) == ["Loops forever", "Leaves the field"]
  expect padlocks(tab) == "" and tally(tab) == "0 of 20 windows lit"
}
