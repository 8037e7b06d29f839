import random

import ./beam { shine }
import ./book { book_of }
import ./puzzle { readings }
import ./samples { drawn_position, journey_and, place_named }
import ./sketch { at, sketched }
import ./tower { accepted_words }
import ./trying { deliveries }

fn way_to(word: Str, field: Field) -> Directions {
  entry = book_of(field).first_where(entry => entry.word == word) else panic("it's not in the book")
  directions_to(entry, field)
}

test "a spare that's on the other's spot moves first, and if both are, one comes out" {
  (west, east) = (at(1, 0), at(3, 0))
  start = sketched(">.E.# ,,,,, ,,,,, ,,,,, ,,,,,", spares: "TN")
  expect way_to("TEN", start).carries == [:place(0, west), :place(1, east)]
  expect way_to("TEN", start.after([:place(1, west)])).carries == [:place(1, east), :place(0, west)]
  expect way_to("TEN", start.after([:place(1, west), :place(0, east)])).carries
    == [:lift(1), :place(0, west), :place(1, east)]
}

test "of two spares with one letter, the one that's already in the beam is used" {
  spare = each(0, 1)
  start = sketched(">.AT.# ,,,,,, ,,,,,, ,,,,,, ,,,,,, ,,,,,,", spares: "CC")
  expect way_to("CAT", start.after([:place(spare, at(1, 0))])).carries == []
  expect way_to("CAT", start.after([:place(spare, at(4, 0))])).carries == [:place(spare, at(1, 0))]
}

// The spares mostly stand where some word wants one, since that's where they can get in the way.
fn spots_to_draw(start: Field, book: [Entry]) -> List<List<Cell>> {
  wanted = book
    .flat_map(entry => entry.ways.flat_map(way => way.steps))
    .filter(step => step.filling.spare is not none)
    .map(step => step.ray.cell)
  [[], wanted, wanted, start.board.cells()]
}

fn distance(a: Field, b: Field) -> Int {
  a.board.mirrors().count(cell => a.board.tilt_at(cell) != b.board.tilt_at(cell))
    + [0, 1].count(spare => a.spares[spare] != b.spares[spare])
}

test "from drawn positions, the directions deliver each word, and nothing shorter does" {
  set_time_limit(120s)
  start = place_named(each(journey_and(["2027-01-08", "2028-02-29"]))).puzzle().start
  book = book_of(start)
  var rng = random.new(1)
  for _ in 0..if start.board.side < 9 { 40 } else { 4 } {
    field = drawn_position(start, spots_to_draw(start, book), edit rng)
    tried = deliveries(field)
    for entry in book {
      way = directions_to(entry, field)
      done = field.after(way.moves())
      expect shine(done)[way.beam].text() == entry.word
        and accepted_words(readings(done)).has(entry.word)
      expect way.turns.all(((cell, tilt)) => field.board.tilt_at(cell) != tilt)
      expect (distance(field, done), way.beam)
        == tried
          .filter(found => found.light.text() == entry.word)
          .map(found => (distance(field, found.field), found.beam))
          .min()
    }
  }
}
