// Reads the saved progress, and writes it as another tab would. With `is_heard: false` this tab
// isn't told, as if it were frozen.
import json
import test_tabs { BrowserTab }

import ../../places { Place }
import ../../progress { Progress, Record }
import ../../rules/field { Field }
import ../../rules/puzzle { Puzzle }

pub fn read_save(tab: BrowserTab) -> Text? { tab.stored(:local, "progress") }

pub fn write_save(tab: BrowserTab, text: Str?, is_heard: Bool = true) {
  tab.store(:local, "progress", text, is_heard: is_heard)
}

fn saved_progress(tab: BrowserTab) -> Progress { json.decode<Progress>(read_save(tab) else `{}`) }

pub fn saved_record(tab: BrowserTab, id: Str, puzzle: Puzzle) -> Record {
  saved_progress(tab).record(id, puzzle)
}

pub fn saved_field(tab: BrowserTab, id: Str, puzzle: Puzzle) -> Field {
  puzzle.origin.after(saved_record(tab, id, puzzle).moves)
}

// Another tab moves to this position, and keeps the rest of the save.
pub fn save_in_other_tab(
  tab: BrowserTab,
  id: Str,
  puzzle: Puzzle,
  field: Field,
  is_heard: Bool = true,
) {
  var theirs = saved_progress(tab)
  theirs.note(id, puzzle, field)
  write_save(tab, json.encode(theirs), is_heard: is_heard)
}

// Puts this position on the page, in a new save that has found no other words.
pub fn show(tab: BrowserTab, place: Place, field: Field) {
  var fresh = Progress()
  fresh.note(place.id(), place.puzzle(), field)
  write_save(tab, json.encode(fresh))
}
