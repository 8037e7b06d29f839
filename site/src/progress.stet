// What's remembered about each field between visits.
import json { Json }

import ./rules/field { Field, Move, have_same_pieces }
import ./rules/goals { goals_met }
import ./rules/puzzle { Puzzle, readings }
import ./rules/tower { accepted_words }

pub type Stars = Int where 0 <= it <= 3

// The field is kept as moves from its origin, so that nothing saved can put a piece where play
// couldn't. `stars` is the most that it has had at once, and `words` is every word that its tower
// has accepted.
pub data Record is Json {
  letters: Text = "",
  moves: List<Move> = [],
  stars: Stars = 0,
  words: List<Text> = [],
}

fn Record.add_words(edit self, words: [Text]) {
  claim identical(self, Record { ..old self, words: @words })
  claim every word: Text {
    @words.has(word) == ((old @words).has(word) or words.has(word))
  }

  claim if has_no_repeats(old @words) { has_no_repeats(@words) }

  for word in words {
    if not @words.has(word) { @words.push(word) }
  }
}

// Places are named by their ids. The records are private, so that only the methods here can change
// them.
pub type Progress { records: Map<Text, Record> = Map(), pub readonly last_played: Text = "" }
  claim every method except [note_opening] { keeps_other_fields(old self, self) }
  claim every method { keeps_stars_and_words(old self, self) }

pub Progress is Json { is_saved = true }

spec fn keeps_other_fields(was: Progress, now: Progress) -> Bool {
  every id: Text {
    id == now.last_played or now.records.get(id) == was.records.get(id)
  }
}

// A field's words go only when its letters change.
spec fn keeps_stars_and_words(was: Progress, now: Progress) -> Bool {
  every id, before in was.records {
    now.records.get(id) is some(after)
      and after.stars >= before.stars
      and (after.letters != before.letters or every word in before.words { after.words.has(word) })
  }
}

pub fn Progress.new() -> Progress { Progress {} }

// A save may have been damaged, or written by another version of the page. Only the parts of it
// that can't be read are left out. Returns none if it isn't JSON at all.
pub fn Progress.from_text(text: Str) -> Progress? {
  if json.try_decode<Progress>(text) is some(whole) { return whole }
  save = json.parse(text) catch _ { return none }
  var records = Map<Text, Record>()
  for member in save.at("records").as_object() else json.no_members {
    records[member.name] = readable_parts(member.value)
  }

  Progress { records, last_played: save.at("last_played").as_text() else "" }
}

fn readable_parts(record: json.Node) -> Record {
  Record {
    letters: record.at("letters").as_text() else "",
    moves: record.at("moves").decode<List<Move>>() catch _ { [] },
    stars: record.at("stars").decode<Stars>() catch _ { 0 },
    words: record.at("words").decode<List<Text>>() catch _ { [] },
  }
}

// A later version of the page may build another field for the same place. Its letters will differ,
// and then the old moves and words don't apply. The stars stay, since the list of fields shows them
// without building anything.
pub fn Progress.record(self, id: Str, puzzle: Puzzle) -> Record {
  claim result.stars == @stars(id)
  claim if @records.get(id) is some(found) and found.letters == result.letters {
    result == found
  } else {
    puzzle.origin.after(result.moves) == puzzle.start and result.words.is_empty()
  }

  letters = puzzle.origin.letters_along(puzzle.origin.board.cells())
  if @records.get(id) is some(found) and found.letters == letters {
    found
  } else {
    Record { letters, moves: puzzle.start.moves_from(puzzle.origin), stars: @stars(id) }
  }
}

pub fn Progress.stars(self, id: Str) -> Stars { @records.get(id)?.stars else 0 }

pub fn Progress.note(edit self, id: Str, puzzle: Puzzle, field: Field) {
  spec was = (old self).record(id, puzzle)
  spec earned = goals_met(readings(field), puzzle.windows).size
  spec accepted = accepted_words(readings(field))

  claim @last_played == id

  // Experimenting never costs a star or a word.
  claim @stars(id) >= (old self).stars(id)
  claim every word in was.words { @record(id, puzzle).words.has(word) }

  // All that the field earns is gained, and nothing else is.
  claim @stars(id) >= earned and (@stars(id) == earned or @stars(id) == (old self).stars(id))
  claim every word in accepted { @record(id, puzzle).words.has(word) }
  claim every word in @record(id, puzzle).words { accepted.has(word) or was.words.has(word) }
  claim if has_no_repeats(was.words) { has_no_repeats(@record(id, puzzle).words) }

  // The field is there to come back to.
  claim if have_same_pieces(field, puzzle.start) {
    puzzle.origin.after(@record(id, puzzle).moves) == field
  }

  var record = @record(id, puzzle)
  found = readings(field)
  record.moves = field.moves_from(puzzle.origin)
  record.stars = max(record.stars, goals_met(found, puzzle.windows).size)
  record.add_words(accepted_words(found))
  @records[id] = record
  @last_played = id
}

// A saved position can deliver a word that the tower has learned since. Opening a field isn't a
// move, so nothing but its words changes.
pub fn Progress.note_opening(edit self, id: Str, puzzle: Puzzle, field: Field) {
  spec was = (old self).record(id, puzzle)
  spec accepted = accepted_words(readings(field))

  claim @last_played == old @last_played
  claim every other: Text {
    other == id or @records.get(other) == (old @records).get(other)
  }

  claim @stars(id) == (old self).stars(id) and @record(id, puzzle).moves == was.moves
  claim every word: Text {
    @record(id, puzzle).words.has(word) == (was.words.has(word) or accepted.has(word))
  }

  claim if has_no_repeats(was.words) { has_no_repeats(@record(id, puzzle).words) }

  var record = @record(id, puzzle)
  record.add_words(accepted_words(readings(field)))
  @records[id] = record
}

// Mending the words can move a field's start, but not its origin.
pub proof fn a_new_start_costs_a_save_nothing(saved: Progress, id: Str, was: Puzzle, now: Puzzle) {
  require now.origin == was.origin and saved.records.get(id) == saved.record(id, was)
  claim saved.record(id, now) == saved.record(id, was)
}

spec fn has_no_repeats(words: [Text]) -> Bool {
  every i in 0..words.size {
    every j in 0..i { words[j] != words[i] }
  }
}
