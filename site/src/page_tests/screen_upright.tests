// An upright phone has the beams and the spares beneath the field.
import test_tabs { css }

import ./helpers/playing { open_field }

with test_tabs

test "the largest field, its beams and its spares fit a phone together" {
  tab = open_field("20")
  tab.resize(360, 800)
  expect not tab.overflows_horizontally(css("html"))
  tray = tab.bounding_box(css(".tray"))
  expect tray.y + tray.height <= 800.0
}
