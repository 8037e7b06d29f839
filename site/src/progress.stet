// What's remembered about each field between visits.
import json { Json }

import ./rules/field { Field, Move, have_same_pieces }
import ./rules/goals { goals_met }
import ./rules/puzzle { Puzzle, readings }
import ./rules/tower { accepted_words }

pub type Stars = Int where 0 <= it <= 3

// The field is kept as moves, so that nothing saved can put a piece where play couldn't. `stars`
// is the most that it has had at once, and `words` is every word that its tower has accepted.
pub data Record is Json {
  letters: Text = "",
  moves: List<Move> = [],
  stars: Stars = 0,
  words: List<Text> = [],
}

// Places are named by their ids.
pub data Progress is Json { records: Map<Text, Record> = Map(), last_played: Text = "" }

// A later version of the page may build another field for the same place. Its letters will differ,
// and then the old record doesn't apply.
pub fn Progress.record(self, id: Str, puzzle: Puzzle) -> Record {
  letters = puzzle.start.letters_along(puzzle.start.board.cells())
  if @records.get(id) is some(found) and found.letters == letters {
    found
  } else {
    Record { letters }
  }
}

pub fn Progress.stars(self, id: Str) -> Stars { @records.get(id)?.stars else 0 }

pub fn Record.note(edit self, puzzle: Puzzle, field: Field) {
  spec earned = goals_met(readings(field), puzzle.windows).size
  spec accepted = accepted_words(readings(field))

  // Experimenting never costs a star or a word.
  claim @stars >= old @stars
  claim every word in old @words { @words.has(word) }

  // All that the field earns is gained, and nothing else is.
  claim @stars >= earned and (@stars == earned or @stars == old @stars)
  claim every word in accepted { @words.has(word) }
  claim every word in @words { accepted.has(word) or (old @words).has(word) }
  claim if has_no_repeats(old @words) { has_no_repeats(@words) }

  // The field is there to come back to.
  claim @letters == old @letters
  claim if have_same_pieces(field, puzzle.start) { puzzle.start.after(@moves) == field }

  found = readings(field)
  @moves = field.moves_from(puzzle.start)
  @stars = max(@stars, goals_met(found, puzzle.windows).size)
  for word in accepted_words(found) {
    if not @words.has(word) { @words.push(word) }
  }
}

spec fn has_no_repeats(words: [Text]) -> Bool {
  every i in 0..words.size {
    every j in 0..i { words[j] != words[i] }
  }
}
