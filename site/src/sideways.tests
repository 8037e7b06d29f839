// A phone on its side shows the field and all that a move changes, without scrolling.
import test_tabs { BrowserTab, css }

import ./playing { open_field, spellings, square }

with test_tabs

data Screen { width: Int, height: Int }

const phones = [Screen { width: 800, height: 360 }, Screen { width: 667, height: 375 }]

const essentials =
  ".square:first-child, .square:last-child, .tally, .tray button, .spelling > *, .outcome"

// Says which of the field's corners, the count, the spares, and the beams' letters and outcomes
// aren't wholly on the screen, or cover another.
fn faults(tab: BrowserTab, screen: Screen) -> List<Text> {
  boxes = tab.bounding_boxes(css(essentials))
  field = tab.bounding_box(css(".field"))
  var found = List<Text>()
  for i, box in boxes {
    fits_across = 0.0 <= box.x < box.x + box.width <= F64(screen.width)
    fits_down = 0.0 <= box.y < box.y + box.height <= F64(screen.height)
    if not fits_across or not fits_down {
      found.push("what's at {box.x}, {box.y} is off the screen")
    }

    if boxes[..i].any(other => other.overlaps(box)) {
      found.push("what's at {box.x}, {box.y} covers another")
    }
  }

  if boxes.count(box => box.overlaps(field)) != 2 { found.push("something covers the field") }

  // Only what's visible has a box.
  beams = spellings(tab).sum(text => 1 + if text == "No letters" { 1 } else { text.size })
  if boxes.size != 5 + beams { found.push("something is hidden") }
  if tab.overflows_horizontally(css("html")) { found.push("the page is too wide") }
  found
}

test "the largest field can be played on a phone that's on its side" {
  set_time_limit(120s)
  screen = each(phones)
  tab = open_field("20")
  tab.resize(screen.width, screen.height)
  expect spellings(tab)[1] == "WITASTO" and faults(tab, screen) == []
  tab.drag("Spare B", square("A3"))
  expect spellings(tab)[1] == "WIBTASTO" and faults(tab, screen) == []
}
