// A sideways window shows the field and all that a move changes, without scrolling.
import random
import test_tabs { BoundingBox, BrowserTab, css }

import ../places { Place }
import ../rules/book { book_of }
import ../rules/directions { directions_to }
import ../rules/field { Field }
import ../rules/puzzle { Puzzle }
import ../rules/samples { place_named }
import ../views/advice
import ./helpers/crowding { all_locked, letter_count, lock_all, with_most }
import ./helpers/playing { open_field, press_bulb, square }
import ./helpers/reading { hints, padlocks, spellings }
import ./helpers/saving { show }
import ./helpers/screens { Screen, faults, open_on_phone, sideways_phones, use_screen }

with test_tabs

// A large phone, and the other corners of the range that has to fit.
const wide_windows: List<Screen> = [(932, 430), (640, 550), (1920, 360), (1920, 550)]

// The first two are the smallest that don't set their hints tighter.
fn drawn_windows() -> List<Screen> {
  var rng = random.new(1)
  [(801, 360), (640, 433)] + List.filled_by(10, _ => (640 + rng.below(400), 360 + rng.below(191)))
}

test "the largest field can be played on a phone that's on its side" {
  set_time_limit(120s)
  screen = each(sideways_phones)
  tab = open_field("20")
  use_screen(tab, screen)
  expect spellings(tab)[1] == "WITASTO" and faults(tab, screen) == []
  tab.drag("Spare B", square("A3"))
  expect spellings(tab)[1] == "WIBTASTO" and faults(tab, screen) == []
  tab.click("Spare S")
  expect faults(tab, screen) == []
  tab.click("Fields")
  tab.click("Zenith, 0 stars")
  expect faults(tab, screen) == []
}

test "the largest field fits a large phone on its side, with its hints open or its beams locked" {
  set_time_limit(120s)
  screen = each((998, 448), (1024, 500), (1280, 550), (640, 360))
  place = Place.stop(20)
  tab = open_field("20")
  use_screen(tab, screen)
  expect faults(tab, screen) == []
  for beam in 1..=4 { press_bulb(tab, beam, 2) }

  expect faults(tab, screen) == []
  show(tab, place, place.puzzle().brightest())
  for beam in 1..=4 { tab.click("Lock beam {beam}") }

  expect tab.count(css(".hint")) == 4 and faults(tab, screen) == []
}

test "it all stays on screen when a field is won, its beams are very long, or its hints are open" {
  set_time_limit(240s)
  place = Place.stop(each(1, 13, 17, 18, 19, 20))
  puzzle = place.puzzle()
  tab = open_field(place.id())
  for field in [puzzle.start, puzzle.brightest(), with_most(puzzle.start, letter_count)] {
    show(tab, place, field)
    expect_to_fit(tab)
  }

  // The second hint is the longest.
  for beam in 1..=puzzle.start.suns.size { press_bulb(tab, beam, 2) }

  expect_to_fit(tab)
}

const wordiest = "out of the beam. Unlock"

// A hint that has both a spare to take out and a lock to open outweighs the rest.
fn hints_length(puzzle: Puzzle, field: Field) -> Int {
  locks = all_locked(field)
  texts = [0, 1, 2, 3].map(beam => advice.hint(puzzle, beam, :showing(:word), field, locks))
  texts.sum(text => text.size + if text.contains(wordiest) { 1000 } else { 0 })
}

test "the longest hints fit any wide window, with spares to take out and locks to open" {
  set_time_limit(240s)
  place = Place.stop(each(17..=20))
  puzzle = place.puzzle()
  tab = open_on_phone(place, true)
  for beam in 1..=4 { press_bulb(tab, beam, 2) }

  // The second position has long beams as well.
  for weight in [0, 4] {
    show(
      tab,
      place,
      with_most(puzzle.solved(), it => hints_length(puzzle, it) + weight * letter_count(it)),
    )
    lock_all(tab)
    expect hints(tab).any(hint => hint.contains(wordiest))
    expect_to_fit(tab, also: drawn_windows())
  }
}

fn expect_to_fit(tab: BrowserTab, also: [Screen] = []) {
  for screen in sideways_phones + wide_windows + also {
    use_screen(tab, screen)
    expect faults(tab, screen) == []
  }
}

test "four locked beams fit with their padlocks, even with their longest hints open" {
  set_time_limit(120s)
  place = Place.stop(20)
  tab = open_on_phone(place, each(false, true))
  for beam in 1..=4 { press_bulb(tab, beam, 2) }

  show(tab, place, place.puzzle().brightest())
  for beam in 1..=4 { tab.click("Lock beam {beam}") }

  expect padlocks(tab) == "Unlock beam 1, Unlock beam 2, Unlock beam 3, Unlock beam 4"
  expect_to_fit(tab)
  for beam in 1..=4 {
    press_bulb(tab, beam, 1)
    tab.click("Hide the hint for beam {beam}")
  }

  expect tab.count(css(".hint")) == 0
  expect_to_fit(tab)
}

test "a padlock leaves eight letters on one line, and takes no room from a hint" {
  set_time_limit(120s)
  place = place_named("2027-01-06")
  start = place.puzzle().start
  entry = book_of(start).last() else panic("every field has words")
  way = directions_to(entry, start)
  tab = open_on_phone(place, each(false, true))
  press_bulb(tab, way.beam + 1, 2)
  row = ".beam:nth-child({way.beam + 1})"
  before = tab.bounding_box(css("{row} .hint")).width
  show(tab, place, start.after(way.moves()))
  expect spellings(tab)[way.beam] == "DESERVES" and tab.count(css("{row} .lock")) == 1
  letters = tab.bounding_boxes(css("{row} .spelling span"))
  expect letters.all(letter => letter.y == letters[0].y)
  hint = tab.bounding_box(css("{row} .hint"))
  expect hint.width == before and not hint.overlaps(tab.bounding_box(css("{row} .lock")))
  expect_to_fit(tab)
}

fn layout(tab: BrowserTab) -> Text {
  (field, beams) = (tab.bounding_box(css(".field")), tab.bounding_box(css(".beams")))
  town = tab.bounding_box(css("#town"))
  "beams {side_of(field, beams)}, town {side_of(field, town)}"
}

fn side_of(field: BoundingBox, box: BoundingBox) -> Str {
  if box.x >= field.x + field.width { return "beside" }
  if box.y >= field.y + field.height { return "below" }
  if box.y + box.height <= field.y { "above" } else { "over" }
}

test "a wide window is sideways up to 550 high, or up to 480 if it's under 640 wide" {
  set_time_limit(120s)
  tab = open_field("1")
  for (screen, expected) in [
    ((1280, 550), "beams beside, town below"),
    ((640, 550), "beams beside, town below"),
    ((639, 480), "beams beside, town below"),
    ((1280, 551), "beams beside, town above"),
    ((639, 550), "beams below, town above"),
    ((639, 481), "beams below, town above"),
  ] {
    use_screen(tab, screen)
    expect layout(tab) == expected
  }
}
