// The list of fields, and their addresses.
import test_tabs { css }

import ./helpers/playing { deliver_rag, open_field, solve }
import ./helpers/reading { spellings, tally }

with test_tabs

test "each field keeps its own setting and its best stars" {
  tab = open_field("1")
  deliver_rag(tab)
  tab.click("A5: mirror, northwest to southeast")
  tab.click("Spare L")
  tab.click("Fields")
  tab.click("Wick End, 0 stars")
  expect tab.is_visible("Field 2 of 20") and spellings(tab) == ["KI", "HH"]
  expect tab.count(css(".free")) == 0
  tab.click("Fields")
  tab.click("Firstlight, 1 star")
  expect spellings(tab) == ["WW", "RAAR"]
}

test "a field that's won leads to the next, and Back returns to it" {
  tab = open_field("1")
  expect not tab.is_visible("Firstlight is aglow!")
  solve(tab, :stop(1))
  tab.click("Next field")
  expect tab.is_visible("Wick End") and tally(tab) == "0 of 12 windows lit"
  tab.back()
  expect tab.is_visible("Firstlight is aglow!")
}

test "the last and largest field can be won" {
  set_time_limit(120s)
  tab = open_field("20")
  solve(tab, :stop(20))
  expect spellings(tab) == ["BROAD", "SWITCH", "RENEW", "STORE"]
  expect tally(tab) == "45 of 45 windows lit"
  tab.click("More fields")
  expect tab.is_visible("Heliopolis, 3 stars")
}

test "an address that names no field opens the one that was played last" {
  tab = open_field("3")
  tab.click("C1: mirror, southwest to northeast")
  tab.visit(each("/", "/?field=99"))
  expect tab.is_visible("Field 3 of 20") and tab.address() == "/?field=3"
}

test "the daily field has its date in its address" {
  tab = open_field("1")
  tab.click("Fields")
  tab.click("Daybreak, 0 stars")
  date = tab.address().strip_prefix("/?field=") else ""
  expect tab.is_visible("Daily field, {date}") and spellings(tab).size == 3
}
