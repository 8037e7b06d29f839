// Only the newest refusal shows, and it leaves the squares and the padlocks clear.
import test_tabs { BrowserTab, css, wait }

import ./places { Place }
import ./playing { deliver_rag, open_on_phone, square }

with test_tabs

const no_spot = "A spare pane needs an empty spot on a lane."

fn refusals(tab: BrowserTab) -> List<Text> {
  tab.texts(css(".toast")).map(text => text.replace(" ×", ""))
}

fn covers_play(tab: BrowserTab) -> Bool {
  needed = tab.bounding_boxes(css("#squares, .lock"))
  tab.bounding_boxes(css(".toast")).any(box => needed.any(other => other.overlaps(box)))
}

test "three refused taps leave one notice, clear of the padlock, and the next takes its place" {
  set_time_limit(120s)
  (width, height) = each((390, 800), (375, 667), (667, 375))
  tab = open_on_phone(Place.stop(1), true)
  tab.resize(width, height)
  deliver_rag(tab)
  tab.tap("Lock beam 2")
  for _ in 0..3 { tab.tap(square("A3")) }

  expect refusals(tab) == ["Beam 2 is locked."] and not covers_play(tab)
  wait(2s)
  for target in ["Spare N", square("C2")] { tab.tap(target) }

  expect refusals(tab) == [no_spot] and not covers_play(tab)

  // It gets its own three seconds, where a screen reader hears it.
  wait(2s)
  expect tab.has_text(css("[role=status], [aria-live]"), no_spot)
  wait(2s)
  expect refusals(tab) == []
}
