// What the field's canvas shows.
import test_tabs { TestColor, wait }

import ./helpers/playing { click_squares, open_field, square }
import ./helpers/reading { color_in, coral }

with test_tabs

const gold = TestColor { r: 255, g: 200, b: 69, a: 255 }
const white = TestColor { r: 255, g: 255, b: 255, a: 255 }
const lane = TestColor { r: 29, g: 23, b: 48, a: 255 }
const silver = TestColor { r: 147, g: 167, b: 208, a: 255 }
const brass = TestColor { r: 224, g: 178, b: 102, a: 255 }

test "the canvas shows each beam where it goes, with a white core once it's accepted" {
  tab = open_field("1")
  tab.set_reduced_motion(true)
  wait(300ms)
  expect color_in(tab, "D3", right: 0.2) == lane and color_in(tab, "A2", down: 0.2) == lane
  click_squares(tab, "E3 A5")
  wait(300ms)
  expect color_in(tab, "D3", right: 0.2) == gold and color_in(tab, "A2", down: 0.2) == coral
  expect color_in(tab, "A4") == coral
  click_squares(tab, "A3")
  wait(300ms)
  expect color_in(tab, "A2", down: 0.2) == lane and color_in(tab, "A4") == white
}

test "a pane is framed in the color of the beam that crosses it" {
  tab = open_field("1")
  wait(1s)
  expect color_in(tab, "E4", right: 0.32) == gold and color_in(tab, "B5", down: 0.32) == coral
  expect color_in(tab, "E2", right: 0.32) != gold
}

test "each pane is drawn with its own letter" {
  tab = open_field("1")
  tab.drag("Spare L", square("B1"))
  wait(1s)

  // In any font, an I and a T have ink in the very middle, and an L has none just right of it.
  ink = TestColor { r: 204, g: 214, b: 244, a: 255 }
  expect color_in(tab, "E2") == ink and color_in(tab, "C2") == ink
  expect color_in(tab, "B1", right: 0.06) != ink
  expect color_in(tab, "B1", right: 0.36) == brass
}

test "a mirror is drawn at the tilt that it has" {
  tab = open_field("1")
  for (right, down) in [(0.2, -0.2), (0.3, 0.0), (0.2, 0.2), (0.0, 0.3)] {
    expect color_in(tab, "A3", right: right, down: down) != silver
    click_squares(tab, "A3")
    wait(600ms)
    expect color_in(tab, "A3", right: right, down: down) == silver
  }
}
