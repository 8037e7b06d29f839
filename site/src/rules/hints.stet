// Hints give away the setting that a field was built around, a little at a time for each beam.
import ./beam { shine }
import ./field { Field, Setting }
import ./puzzle { Puzzle }

pub type Hint = first_letter | word | spare

// Returns none after the last hint. Those that the beam's spelling has outrun are skipped.
pub fn next_hint(puzzle: Puzzle, beam: Int, shown: Hint?, spelling: Str) -> Hint? {
  if shown == :spare { return none }
  if shown == :word or spelling == shine(puzzle.solved())[beam].text() { return :spare }
  if shown is none { :first_letter } else { :word }
}

pub fn hint_text(puzzle: Puzzle, beam: Int, hint: Hint) -> Text {
  word = shine(puzzle.solved())[beam].text()
  longer = shine(puzzle.brightest())[beam].text()
  match hint {
    :first_letter => "Try {word.size} letters, starting with {word[..1]}."
    :word => "Try {word}. Dashes mark the mirrors to turn."
    :spare if longer == word => "{word} needs no spare."
    :spare => "A spare turns {word} into {longer}."
  }
}

// The mirrors on the beam's way to its word that are still wrong, with the tilts that they need.
pub fn mirrors_to_turn(puzzle: Puzzle, beam: Int, field: Field) -> Setting {
  beams = shine(puzzle.solved())
  puzzle.setting.filter(
    ((cell, tilt)) => field.board.tilt_at(cell) != tilt
      and beams[beam].path.any(ray => ray.cell == cell)
  )
}
