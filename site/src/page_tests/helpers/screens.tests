// Screens to try the page on, and what has to fit them.
import test_tabs { BoundingBox, BrowserTab, css, open_blank_tab }

import ../../places { Place }
import ./reading { hints, outcomes, spellings }

// A window's width and height.
pub type Screen = (Int, Int)

pub const sideways_phones: List<Screen> = [(800, 360), (667, 375), (640, 360)]

pub fn use_screen(tab: BrowserTab, screen: Screen) { tab.resize(screen.0, screen.1) }

pub fn is_on_screen(box: BoundingBox, screen: Screen) -> Bool {
  (width, height) = screen
  0.0 <= box.x < box.x + box.width <= F64(width)
    and 0.0 <= box.y < box.y + box.height <= F64(height)
}

// A touch screen has larger buttons.
pub fn open_on_phone(place: Place, has_touch: Bool) -> BrowserTab {
  tab = open_blank_tab()
  if has_touch { tab.add_touch_screen() }
  tab.visit("/?field={place.id()}")
  tab.set_frame_rate(5)
  tab.resize(667, 375)
  tab
}

pub const essentials = ".square:first-child, .square:last-child, .tally, .tray button, .spelling > *, .outcome, .hint, .lock"

// Says which of the field's corners, the count, the spares, and the beams' letters, outcomes, hints
// and padlocks aren't wholly on the screen, or cover another.
pub fn faults(tab: BrowserTab, screen: Screen) -> List<Text> {
  boxes = tab.bounding_boxes(css(essentials))
  field = tab.bounding_box(css(".field"))
  var found = List<Text>()
  for i, box in boxes {
    if not is_on_screen(box, screen) { found.push("what's at {box.x}, {box.y} is off the screen") }

    if boxes[..i].any(other => other.overlaps(box)) {
      found.push("what's at {box.x}, {box.y} covers another")
    }
  }

  if boxes.count(box => box.overlaps(field)) != 2 { found.push("something covers the field") }

  // Only what's visible has a box.
  beams = spellings(tab).sum(text => 1 + if text == "No letters" { 1 } else { text.size })
  words = outcomes(tab).count(text => text.starts_with("Lights") or text == "Already delivered")
  if boxes.size != 5 + beams + words + hints(tab).size { found.push("something is hidden") }
  if tab.overflows_horizontally(css("html")) { found.push("the page is too wide") }
  found
}
