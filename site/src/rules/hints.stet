// Which hint a bulb gives next. Hints give the solution away a little at a time, for each beam.
import ./beam { shine }
import ./field { Field }
import ./puzzle { Puzzle }
import ./solution { longer_word, mirrors_to_turn, shorter_word }

pub type Hint = first_letter | word | spare

// What an open bulb shows. An offer keeps its hint back until the next press.
pub type Bulb = offering(Hint) | showing(Hint)

pub fn Bulb.hint(self) -> Hint? {
  if self is :showing(hint) { hint } else { none }
}

// Returns none if the press closes the bulb.
pub fn press_bulb(puzzle: Puzzle, beam: Int, was: Bulb?, field: Field, found: [Text]) -> Bulb? {
  // A first press may be a slip, so it spells out no word that the player has yet to find.
  claim if was is none and result is some(:showing(hint)) {
    every word in words_named(puzzle, beam, hint) { found.has(word) }
  }

  // No hint is kept back needlessly, or for a second time.
  claim if result is some(:offering(hint)) {
    was is none and any word in words_named(puzzle, beam, hint) { not found.has(word) }
  }

  claim if was is some(:offering(hint)) { result == :showing(hint) }
  claim (result is none) == (was == :showing(:spare))

  if was is some(:offering(hint)) { return :showing(hint) }
  hint = try next_hint(puzzle, beam, was?.hint(), field)
  gives_away = words_named(puzzle, beam, hint).any(word => not found.has(word))
  if was is none and gives_away { :offering(hint) } else { :showing(hint) }
}

// Returns none after the last hint. Those that have nothing left to tell are skipped. A beam can
// spell its word and still miss the tower, or take a way that has no room for the spare.
fn next_hint(puzzle: Puzzle, beam: Int, shown: Hint?, field: Field) -> Hint? {
  if shown == :spare { return none }
  if shown == :word { return :spare }
  spelling = shine(field)[beam].text()
  if spelling == shorter_word(puzzle, beam) or spelling == longer_word(puzzle, beam) {
    return if mirrors_to_turn(puzzle, beam, field).is_empty() { :spare } else { :word }
  }

  if shown is none { :first_letter } else { :word }
}

// The words that the hint's text spells out. They're the same in every position, so no move can
// make an open hint give another away.
pub fn words_named(puzzle: Puzzle, beam: Int, hint: Hint) -> List<Text> {
  match hint {
    :first_letter => []
    :word => [shorter_word(puzzle, beam)]
    :spare => [shorter_word(puzzle, beam), longer_word(puzzle, beam)]
  }
}
