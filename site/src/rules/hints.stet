// Hints give away the setting that a field was built around, a little at a time for each beam.
import ./beam { shine }
import ./field { Field, Setting, Spare }
import ./grid { Cell }
import ./puzzle { Puzzle }

pub type Hint = first_letter | word | spare

// Returns none after the last hint. Those that the beam's spelling has outrun are skipped.
pub fn next_hint(puzzle: Puzzle, beam: Int, shown: Hint?, spelling: Str) -> Hint? {
  if shown == :spare { return none }
  if shown == :word or spelling == shine(puzzle.solved())[beam].text() { return :spare }
  if spelling == shine(puzzle.brightest())[beam].text() { return :spare }
  if shown is none { :first_letter } else { :word }
}

pub fn hint_text(puzzle: Puzzle, beam: Int, hint: Hint, field: Field) -> Text {
  word = shine(puzzle.solved())[beam].text()
  longer = shine(puzzle.brightest())[beam].text()
  in_the_way = spares_on_route(puzzle, beam, field).map(spare => "{Char(spare.letter)}")
  dashes = "Dashes mark the mirrors to turn."
  match hint {
    :first_letter => "Try {word.size} letters, starting with {word[..1]}."
    :word if in_the_way.is_empty() => "Try {word}. {dashes}"
    :word if field.letters_along(route(puzzle, beam)) == longer => "Try {longer}. {dashes}"
    :word => "Try {word}. {dashes} Then take the spare {in_the_way.join(" and ")} out of the beam."
    :spare if longer == word => "{word} needs no spare."
    :spare => "A spare turns {word} into {longer}."
  }
}

// The mirrors on the beam's way to its word that are still wrong, with the tilts that they need.
pub fn mirrors_to_turn(puzzle: Puzzle, beam: Int, field: Field) -> Setting {
  cells = route(puzzle, beam)
  puzzle.solved().board
    .setting()
    .filter(((cell, tilt)) => field.board.tilt_at(cell) != tilt and cells.has(cell))
}

fn spares_on_route(puzzle: Puzzle, beam: Int, field: Field) -> List<Spare> {
  cells = route(puzzle, beam)
  field.spares.filter(spare => spare.cell is some(cell) and cells.has(cell))
}

// The cells on the beam's way to its word.
fn route(puzzle: Puzzle, beam: Int) -> List<Cell> {
  shine(puzzle.solved())[beam].path.map(ray => ray.cell)
}
