import random { Rng }

import ../places { Place }
import ./beam { shine }
import ./book { book_of }
import ./grid { Tilt }
import ./puzzle { readings, swiveled }
import ./sketch { at, sketched }
import ./tower { accepted_words }
import ./trying { deliveries }

fn way_to(word: Str, field: Field) -> Directions {
  entry = book_of(field).first_where(entry => entry.word == word) else panic("it's not in the book")
  directions_to(entry, field)
}

test "a spare that's on the other's spot moves first, and if both are, one comes out" {
  (west, east) = (at(1, 0), at(3, 0))
  start = sketched(">.E.# ,,,,, ,,,,, ,,,,, ,,,,,", spares: "TN")
  expect way_to("TEN", start).carries == [:place(0, west), :place(1, east)]
  expect way_to("TEN", start.after([:place(1, west)])).carries == [:place(1, east), :place(0, west)]
  expect way_to("TEN", start.after([:place(1, west), :place(0, east)])).carries
    == [:lift(1), :place(0, west), :place(1, east)]
}

test "of two spares with one letter, the one that's already in the beam is used" {
  spare = each(0, 1)
  start = sketched(">.AT.# ,,,,,, ,,,,,, ,,,,,, ,,,,,, ,,,,,,", spares: "CC")
  expect way_to("CAT", start.after([:place(spare, at(1, 0))])).carries == []
  expect way_to("CAT", start.after([:place(spare, at(4, 0))])).carries == [:place(spare, at(1, 0))]
}

// The spares mostly stand where some word wants one, since that's where they can get in the way.
fn drawn_position(start: Field, book: [Entry], edit rng: Rng) -> Field {
  wanted = book
    .flat_map(entry => entry.ways.flat_map(way => way.steps))
    .filter(step => step.filling.spare is not none)
    .map(step => step.ray.cell)
  var moves = start.board.mirrors().map(cell => Move.swivel(cell, Tilt.all[rng.below(4)]))
  for spare in 0..2 {
    spots = [List<Cell>(), wanted, wanted, start.board.cells()]
    if rng.choice(spots[rng.below(4)]) is some(cell) { moves.push(:place(spare, cell)) }
  }

  start.after(moves)
}

fn distance(a: Field, b: Field) -> Int {
  a.board.mirrors().count(cell => a.board.tilt_at(cell) != b.board.tilt_at(cell))
    + [0, 1].count(spare => a.spares[spare] != b.spares[spare])
}

test "from drawn positions, the directions deliver each word, and nothing shorter does" {
  set_time_limit(120s)
  id = each(List.filled_by(20, i => "{i + 1}") + ["2027-01-08", "2028-02-29"])
  start = Place.from_id(id)?.puzzle().start else panic("there's no such place")
  book = book_of(start)
  var rng = random.new(1)
  for _ in 0..if start.board.side < 9 { 40 } else { 4 } {
    field = drawn_position(start, book, edit rng)
    tried = deliveries(field)
    for entry in book {
      Directions { beam, turns, carries } = directions_to(entry, field)
      done = swiveled(field, turns).after(carries)
      expect shine(done)[beam].text() == entry.word
        and accepted_words(readings(done)).has(entry.word)
      expect turns.all(((cell, tilt)) => field.board.tilt_at(cell) != tilt)
      expect (distance(field, done), beam)
        == tried
          .filter(found => found.beam.text() == entry.word)
          .map(found => (distance(field, found.field), found.index))
          .min()
    }
  }
}
