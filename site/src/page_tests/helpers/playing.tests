// Steps that the page tests share. Most of them play the first field, which starts like this:
//
//       A B C D E
//     1 \ . \ . -
//     2 .   T   I
//     3 | G # . -
//     4 .   .   W
//     5 - A R < ^
import test_tabs { BrowserTab, css, open_tab }

import ../../places { Place }
import ../../rules/field { SpareId }
import ../../rules/grid { Cell }
import ../../views/wording { square_name }

pub fn open_field(id: Str, browser: Str = "tab") -> BrowserTab {
  tab = open_tab("/?field={id}", browser: browser)
  tab.set_frame_rate(5)
  tab
}

pub fn square(name: Str) -> Text { css("#square-{name[0] - 'A'}-{name[1] - '1'}") }

pub fn square_at(cell: Cell) -> Text { square(square_name(cell)) }

pub fn tray_pane(spare: SpareId) -> Text { css(".tray button:nth-child({spare + 1})") }

pub fn click_squares(tab: BrowserTab, names: Str) {
  for name in names.words() { tab.click(square(name)) }
}

pub fn deliver_wit(tab: BrowserTab) { click_squares(tab, "E3 E3 E1 C1 C1") }

pub fn deliver_rag(tab: BrowserTab) { click_squares(tab, "A5 A3") }

pub fn win_first_field(tab: BrowserTab) {
  deliver_rag(tab)
  deliver_wit(tab)
  put(tab, "N", "A4")
  put(tab, "L", "D1")
}

pub fn put(tab: BrowserTab, letter: Str, name: Str) {
  tab.click("Spare {letter}")
  tab.click(square(name))
}

// Leaves the pointer down, so that the test can go on in the middle of the drag.
pub fn begin_drag(tab: BrowserTab, from: Str, to: Str) {
  tab.point_at(from, 20.0, 20.0)
  tab.pointer_down()
  tab.point_at(to, 40.0, 40.0)
}

// The words are numbered from 1, in the book's order.
pub fn ask_for_clues(tab: BrowserTab, word: Int, presses: Int) {
  tab.click(css(".hunt button"))
  tab.click("Clue for word {word}")
  for _ in 1..presses { tab.click("Next clue") }
}

pub fn press_bulb(tab: BrowserTab, beam: Int, times: Int) {
  for _ in 0..times { tab.click("Hint for beam {beam}") }
}

// Plays the setting that the field was built around, and then its spares.
pub fn solve(tab: BrowserTab, place: Place) {
  puzzle = place.puzzle()
  for (cell, wanted) in puzzle.setting {
    tilt = puzzle.start.board.tilt_at(cell) else panic("a setting only names mirrors")
    for _ in 0..(Int(wanted) - Int(tilt)).floor_mod(4) { tab.click(square_at(cell)) }
  }

  for i, spare in puzzle.brightest().spares {
    tab.click(tray_pane(i))
    tab.click(square_at(spare.cell else panic("both spares are used")))
  }
}

pub fn open_with_rag_locked() -> BrowserTab {
  tab = open_field("1")
  deliver_rag(tab)
  tab.click("Lock beam 2")
  tab
}

pub fn open_with_rang() -> BrowserTab {
  tab = open_field("1")
  deliver_rag(tab)
  tab.drag("Spare N", square("A4"))
  tab
}
