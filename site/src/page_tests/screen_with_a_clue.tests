// An open clue shares a small screen with the whole field, whichever way up that is.
import test_tabs { BrowserTab, css }

import ../places { Place }
import ../rules/book { book_of }
import ../rules/directions { directions_to }
import ../views/advice
import ./helpers/crowding { all_locked, letter_count, lock_all, with_most }
import ./helpers/playing { ask_for_clues, open_field, win_first_field }
import ./helpers/saving { show }
import ./helpers/screens { Screen, essentials, faults, is_on_screen, sideways_phones, use_screen }

with test_tabs

fn shows_clue_and_field(tab: BrowserTab, screen: Screen) -> Bool {
  (clue, field) = (tab.bounding_box(css(".clue")), tab.bounding_box(css(".field")))
  covered = tab.bounding_boxes(css(essentials)).any(box => box.overlaps(clue))
  not covered and [clue, field].all(box => is_on_screen(box, screen))
}

// The book is opened afresh on each screen, since reaching it scrolls the page.
fn expect_clues_to_fit(tab: BrowserTab, word: Int) {
  for screen in sideways_phones + [(1280, 550), (390, 800), (320, 568)] {
    (width, height) = screen
    use_screen(tab, screen)
    ask_for_clues(tab, word, 1)
    for stage in 1..=3 {
      if stage > 1 { tab.click("Next clue") }
      expect shows_clue_and_field(tab, screen)
      if width > height { expect faults(tab, screen) == [] }
    }

    tab.click("Dismiss the clue")
  }
}

test "an open clue is on screen with the whole field, on a phone that's upright or on its side" {
  set_time_limit(240s)
  tab = open_field("1")
  win_first_field(tab)
  expect_clues_to_fit(tab, 5)
}

test "so is the longest clue, when a large field is won and locked, or its beams are very long" {
  set_time_limit(240s)
  place = Place.stop(each(15, 18, 20))
  puzzle = place.puzzle()
  book = book_of(puzzle.start)
  tab = open_field(place.id())
  for field in [with_most(puzzle.start, letter_count), puzzle.brightest()] {
    show(tab, place, field)
    lock_all(tab)
    locks = all_locked(field)
    longest = book.find_max_by(
      entry => advice.way(entry.word, directions_to(entry, field), field, locks).size
    )
    expect_clues_to_fit(tab, (longest else panic("every field has words")) + 1)
  }
}

test "a clue leaves the stars and Undo on a sideways screen, even below four beams" {
  set_time_limit(120s)
  screen = each(sideways_phones)
  tab = open_field("20")
  use_screen(tab, screen)
  ask_for_clues(tab, 18, 3)
  for box in [tab.bounding_box(css(".goals")), tab.bounding_box("Undo")] {
    expect is_on_screen(box, screen)
  }
}
