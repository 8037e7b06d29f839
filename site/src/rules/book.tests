import ./samples { journey_and, place_named }
import ./sketch { sketched }
import ./trying { Delivery, deliveries }

fn start_of(id: Str) -> Field { place_named(id).puzzle().start }

fn words_where(id: Str, is_wanted: fn(Entry) -> Bool) -> Text {
  book_of(start_of(id)).filter(is_wanted).map(entry => entry.word).join(" ")
}

test "the first field's longer words each need a spare" {
  expect words_where("1", _ => true) == "RAG RAT WIG WIT RAIL RAIN RANG RANT WILT WING"
  expect words_where("1", entry => entry.needs_a_spare()) == "RAIL RAIN RANG RANT WILT WING"
  expect words_where("1", entry => entry.crosses_a_pane_twice()) == ""
}

test "two of the sixth field's words cross a pane twice, and one of those needs a spare" {
  expect words_where("6", _ => true)
    == "NAG TAN ABLE NAAN SCAR SEES SNAG SABLE SAUCE SCARE SCARS TABLE STABLE"
  expect words_where("6", entry => entry.crosses_a_pane_twice()) == "NAAN SEES"
  expect words_where("6", entry => entry.crosses_a_pane_twice() and entry.needs_a_spare()) == "SEES"
}

test "each word counts once, even if either spare would make it" {
  (id, count) = each(("11", 10), ("15", 35), ("16", 33), ("20", 18), ("2027-01-08", 28))
  expect book_of(start_of(id)).size == count
}

expect words_where("2027-01-08", entry => entry.word == "STINK") == "STINK"

test "a spare that's crossed twice is a pane that's crossed twice" {
  [entry] =
    book_of(sketched(`#L>.| ,,,,, ,,,,, ,,,,, ,,,,,`, spares: "EQ")) else panic("there's one word")
  expect entry.word == "EEL" and entry.needs_a_spare() and entry.crosses_a_pane_twice()
}

fn uses_a_spare(found: Delivery) -> Bool {
  found.light.path.any(ray => found.field.spare_at(ray.cell) is not none)
}

fn reads_a_pane_again(found: Delivery) -> Bool {
  cells = found.light.path.map(ray => ray.cell)
  Set.of(cells.filter(cell => found.field.letter_at(cell) is not none)).size
    < found.light.letters.size
}

// Of eight years' daily fields, the last three have the most words, the most ways to one word, and
// the longest search.
test "the words and their tags are those that trying the mirrors and the spares finds" {
  set_time_limit(120s)
  days: List<Text> = ["2027-01-08", "2033-04-30", "2028-01-07", "2030-05-21", "2028-11-21"]
  start = start_of(each(journey_and(days)))
  (book, tried) = (book_of(start), deliveries(start))
  expect book.map(entry => entry.word).sorted()
    == Set.of(tried.map(found => found.light.text())).keys().sorted()
  for entry in book {
    own = tried.filter(found => found.light.text() == entry.word)
    expect entry.needs_a_spare() == own.all(uses_a_spare)
    expect entry.crosses_a_pane_twice() == own.all(reads_a_pane_again)
  }
}
