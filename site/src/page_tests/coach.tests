// The line of advice on the first field.
import test_tabs { css }

import ./helpers/playing { deliver_rag, deliver_wit, open_field }

with test_tabs

test "the first field's advice follows the player" {
  tab = open_field("1")
  expect tab.has_text(css(".coach"), "Click a mirror")
  deliver_rag(tab)
  expect tab.has_text(css(".coach"), "the other beam")
  deliver_wit(tab)
  expect tab.has_text(css(".coach"), "spare panes")
}
