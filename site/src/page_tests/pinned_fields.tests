// Players' links and saves name fields, which are built afresh from their seeds. These tests fail
// if a change to the builder, to the original words or to Stet's random numbers would give them
// other ones. An added word can only move a start that it lights.
import codec
import json
import sha256
import test_tabs { css }
import time { Date }

import ../places { Place }
import ../progress { Progress }
import ../rules/beam { shine }
import ../rules/sketch { sketch_of }
import ./helpers/playing { open_field }
import ./helpers/reading { spellings }
import ./helpers/saving { write_save }

const pinned: Str = embed "pinned_fields.txt"

// The place's words and spares, and then its start beside its solution.
fn portrait(place: Place) -> Text {
  puzzle = place.puzzle()
  words = shine(puzzle.brightest()).map(beam => beam.text()).join(" ")
  spares = puzzle.start.spares.map(spare => "{Char(spare.letter)}").join(" ")
  (start, solution) = (sketch_of(puzzle.start), sketch_of(puzzle.brightest()))
  rows = List.filled_by(start.size, row => "{start[row]}   {solution[row]}").join("\n")
  "{place.id()}: {words}, spares {spares}, {puzzle.windows} windows\n{rows}"
}

fn daily(id: Str, days_later: Int = 0) -> Place {
  :daily(Date.parse(id)?.plus_days(days_later) else panic("there's no such date"))
}

fn pinned_places() -> List<Place> {
  List.filled_by(20, i => Place.stop(i + 1))
    + ["1969-12-31", "2027-01-08", "2028-02-29", "9999-12-31"].map(id => daily(id))
}

test "the twenty fields and a few daily ones stay as they are, square for square" {
  i = each(0..pinned_places().size)
  expect portrait(pinned_places()[i]) == pinned.trim().split_text("\n\n").list()[i]
}

test "every eighth daily field of a year stays as it is" {
  set_time_limit(120s)
  portraits = List.filled_by(46, i => portrait(daily("2027-01-02", days_later: 8 * i)))
  expect codec.hex(sha256.sha256(portraits.join("\n"))[..8]) == "5a31df88be32e71c"
}

// The tests above run as native code, but a player's fields are built by JavaScript.
test "a browser builds the pinned fields too, and finds each won in a save that won it"
    with test_tabs {
  set_time_limit(240s)
  var won = Progress(), expected = Map<Text, List<Text>>()
  for place in pinned_places() {
    puzzle = place.puzzle()
    won.note(place.id(), puzzle, puzzle.brightest())
    expected[place.id()] = shine(puzzle.brightest()).map(beam => beam.text())
  }

  tab = open_field("1")
  write_save(tab, json.encode(won))
  for id, words in expected {
    tab.visit("/?field={id}")
    expect spellings(tab) == words and tab.is_visible(css(".victory"))
  }
}
