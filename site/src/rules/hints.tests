import random

import ../places { Place }
import ../views/advice { hint_text }
import ./field { swiveled }
import ./grid { Cell, Tilt }
import ./puzzle { readings }
import ./samples { drawn_position, journey_and, place_named }
import ./tower { accepted_words }
import ./words

test "turning just the marked mirrors delivers the word that the hint names" {
  built = Place.stop(each(1, 6, 11, 15, 20)).puzzle()
  for beam in 0..built.start.suns.size {
    field = swiveled(built.start, mirrors_to_turn(built, beam, built.start))
    beams = shine(field)
    expect beams[beam].fate == :arrived
    expect hint_text(built, beam, :word, built.start).starts_with("Try {beams[beam].text()}.")
    expect mirrors_to_turn(built, beam, field) == []
  }
}

test "the hints that a beam's spelling has outrun are skipped" {
  built = Place.stop(1).puzzle()
  fields = [built.start, built.solved(), built.brightest()]
  expect fields.map(field => shine(field)[1].text()) == ["RA", "RAG", "RANG"]
  expect fields.map(field => next_hint(built, 1, none, field))
    == [some(Hint.first_letter), some(Hint.spare), some(Hint.spare)]
}

test "a first press offers a hint that has any unfound word, and the next gives that very hint" {
  built = Place.stop(1).puzzle()
  found: List<Text> = each([], ["RAG"], ["RANG"])
  offer = press_bulb(built, 1, none, built.brightest(), found)
  expect offer == :offering(:spare)
  expect press_bulb(built, 1, offer, built.start, found) == :showing(:spare)
  expect press_bulb(built, 1, none, built.start, found) == :showing(:first_letter)
}

test "the hint about mirrors is skipped just when there's nothing for it to tell" {
  set_time_limit(120s)
  built = Place.stop(each(1..=20)).puzzle()
  var rng = random.new(1)
  for _ in 0..100 {
    near = if rng.below(2) == 0 { built.solved() } else { built.brightest() }
    nudged = rng.sample(near.board.mirrors(), rng.below(4))
    field = swiveled(near, nudged.map(cell => (cell, Tilt.all[rng.below(4)])))
    for beam in 0..field.suns.size {
      var obeyed = copy field
      _ = obey(built, beam, edit obeyed)
      for shown in [none, some(Hint.first_letter)] {
        expect (next_hint(built, beam, shown, field) == :spare) == (obeyed == field)
      }
    }
  }
}

// A spare is in the tray, on some beam's way to its word, or anywhere.
fn spots_to_draw(built: Puzzle) -> List<List<Cell>> {
  board = built.start.board
  ground = board.cells().filter(cell => board.at(cell) == :ground)
  on_routes = shine(built.solved())
    .flat_map(beam => beam.path.map(ray => ray.cell))
    .filter(cell => ground.has(cell))
  [[], on_routes, ground]
}

// Does what the hint's words and dashes tell a player to do, and returns the word that it promised.
fn obey(built: Puzzle, beam: Int, edit field: Field) -> Text {
  text = hint_text(built, beam, :word, field)
  sentences = text.split_text(". ").list()
  field = swiveled(field, mirrors_to_turn(built, beam, field))
  if sentences.get(2)?.strip_prefix("Then take the spare ") is some(letters) {
    beams = shine(field)
    for ray in beams[beam].path {
      spare = field.spare_at(ray.cell) else continue
      if letters.bytes.has(field.spares[spare].letter) { field.play(:lift(spare)) }
    }
  }

  word = sentences[0].strip_prefix("Try ") else panic("the hint names no word")
  expect word == shine(built.solved())[beam].text()
  if sentences.get(2) != "Your spare then makes it longer." { return word }
  longer = shine(built.brightest())[beam].text()
  expect longer.size > word.size
  longer
}

test "from the middle of play, each hint leads to its word, and together they deliver every beam" {
  set_time_limit(120s)
  built = place_named(each(journey_and(["2027-01-08", "2028-02-29"]))).puzzle()
  var rng = random.new(1)
  for _ in 0..100 {
    var field = drawn_position(built.start, spots_to_draw(built), edit rng), named = List<Text>()
    for beam in 0..built.start.suns.size {
      named.push(obey(built, beam, edit field))
      beams = shine(field)
      expect beams[beam].fate == :arrived and beams[beam].text() == named[beam]
      expect mirrors_to_turn(built, beam, field) == []
    }

    expect accepted_words(readings(field)) == named
  }
}

test "the words that a hint is said to name are just those in its text" {
  set_time_limit(120s)
  built = Place.stop(each(1..=20)).puzzle()
  var rng = random.new(1)
  for _ in 0..40 {
    field = drawn_position(built.start, spots_to_draw(built), edit rng)
    for beam in 0..field.suns.size {
      for hint in Hint.all {
        text = hint_text(built, beam, hint, field).replace(".", "")
        written = text.words().list().filter(word => words.is_word(word)).map(word => "{word}")
        expect Set.of(words_named(built, beam, hint)) == Set.of(written)
      }
    }
  }
}
