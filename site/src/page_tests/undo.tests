// Undo, Redo and Start over. two_tabs_undo.tests and the locks' tests have their drawn play.
import test_tabs

import ./helpers/playing { deliver_rag, open_field }
import ./helpers/reading { spellings }

with test_tabs

test "starting over can be undone, but not from another field" {
  tab = open_field("1")
  expect tab.is_disabled("Undo") and tab.is_disabled("Start over")
  deliver_rag(tab)
  tab.click("Start over")
  expect spellings(tab) == ["WW", "RA"]
  tab.click("Undo")
  expect spellings(tab) == ["WW", "RAG"]
  tab.click("Fields")
  tab.click("Wick End, 0 stars")
  expect tab.is_disabled("Undo") and tab.is_disabled("Redo")
}
