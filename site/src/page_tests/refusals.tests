// Only the newest refusal shows, and it leaves the squares and the padlocks clear.
import test_tabs { BrowserTab, css, wait }

import ../places { Place }
import ./helpers/playing { deliver_rag, square }
import ./helpers/reading { no_spot, refusals }
import ./helpers/saving { show }
import ./helpers/screens { Screen, is_on_screen, open_on_phone, use_screen }

with test_tabs

fn covers_play(tab: BrowserTab) -> Bool {
  needed = tab.bounding_boxes(css("#squares, .lock"))
  tab.bounding_boxes(css(".refusal p")).any(box => needed.any(other => other.overlaps(box)))
}

test "three refused taps leave one notice, clear of the padlock, and the next takes its place" {
  set_time_limit(120s)
  screen = each((390, 800), (375, 667), (667, 375))
  tab = open_on_phone(Place.stop(1), true)
  use_screen(tab, screen)
  deliver_rag(tab)
  tab.tap("Lock beam 2")
  for _ in 0..3 { tab.tap(square("A3")) }

  expect refusals(tab) == ["Beam 2 is locked."] and not covers_play(tab)
  wait(2s)
  for target in ["Spare N", square("C2")] { tab.tap(target) }

  expect refusals(tab) == [no_spot] and not covers_play(tab)

  // It gets its own three seconds, where a screen reader hears it.
  wait(2s)
  expect tab.has_text(css("[role=status], [aria-live]"), no_spot)
  wait(2s)
  expect refusals(tab) == []
}

// Upright phones and tablets, windows that barely hold the field, sideways phones and desktops.
const varied_screens: List<Screen> = [
  (320, 568), (375, 667), (390, 800), (768, 1024), (600, 640), (800, 600), (568, 320), (640, 360),
  (640, 550), (700, 576), (500, 500), (932, 430), (1280, 550), (820, 560), (1366, 768),
]

test "on any screen, however it's scrolled, one refusal shows and covers no square or padlock" {
  set_time_limit(240s)
  place = Place.stop(each(1, 20))
  tab = open_on_phone(place, true)
  show(tab, place, place.puzzle().brightest())
  tab.click("Lock beam 1")
  tab.click(css(".tray button:not([aria-label$=locked])"))
  for screen in varied_screens {
    (_, height) = screen
    use_screen(tab, screen)

    // The first is refused by the lock, and the second has no room for the spare.
    for (name, text) in [("E1", "Beam 1 is locked."), ("B2", no_spot)] {
      tab.press_in(square(name), "enter")
      tab.scroll_by(css(".field"), 0.0, -2000.0)
      wait(200ms)
      field = tab.bounding_box(css(".field"))
      slack = F64(height) - field.height
      for top in [slack, slack / 2.0, 0.0] {
        tab.scroll_by(css(".field"), 0.0, max(tab.bounding_box(css(".field")).y - top, 0.0))
        wait(200ms)
        expect refusals(tab) == [text] and not covers_play(tab)
        expect is_on_screen(tab.bounding_box(css(".refusal p")), screen)
      }
    }
  }
}
