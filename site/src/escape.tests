// Escape puts the held spare back where it came from.
import test_tabs { BrowserTab, css }

import ./playing { click_squares, deliver_rag, open_field, spellings, square, tally }

with test_tabs

fn open_with_rang() -> BrowserTab {
  tab = open_field("1")
  deliver_rag(tab)
  tab.drag("Spare N", square("A4"))
  tab
}

fn is_empty_handed(tab: BrowserTab) -> Bool { tab.count(css(".free, [aria-pressed=true]")) == 0 }

test "Escape returns a spare to its spot, however it was picked up, or else to the tray" {
  tab = open_with_rang()
  for way in ["square", "key", "tray"] {
    match way {
      "square" => click_squares(tab, "A4")
      "key" => tab.press("1")
      else => tab.click("Spare N")
    }

    expect spellings(tab)[1] == "RAG" and not is_empty_handed(tab)
    tab.press("escape")
    expect tab.is_visible("A4: spare N") and tally(tab) == "6 of 12 windows lit"
    expect is_empty_handed(tab)
  }

  for key in ["2", "escape"] { tab.press(key) }

  expect tab.count(css(".square.spare")) == 1 and tab.is_visible("A4: spare N")
  expect is_empty_handed(tab)
}

test "Escape leaves a spare in the tray if another tab has taken its spot" {
  set_time_limit(120s)
  tab = open_with_rang()
  click_squares(tab, "A4")
  open_field("1").drag("Spare L", square("A4"))
  tab.press("escape")
  expect tab.count(css(".square.spare")) == 1 and tab.is_visible("A4: spare L")
  expect is_empty_handed(tab)
}

test "Escape during a drag of the other spare leaves the first in the tray" {
  tab = open_with_rang()
  click_squares(tab, "A4")
  tab.point_at("Spare L", 20.0, 20.0)
  tab.pointer_down()
  tab.point_at(square("B1"), 40.0, 40.0)
  tab.press("escape")
  tab.pointer_up()
  expect tab.count(css(".square.spare")) == 0 and is_empty_handed(tab)
}
