// Each beam's part in the solution that its field was built around.
import ./beam { a_beam_depends_only_on_what_it_meets, shine }
import ./field { Field, Setting, SpareId, have_same_pieces, swiveled }
import ./grid { Cell, Tilt }
import ./puzzle { Puzzle }

// The word that the mirrors alone give the beam.
pub fn shorter_word(puzzle: Puzzle, beam: Int) -> Text { shine(puzzle.solved())[beam].text() }

// Its word once the spares are placed. That's the shorter one again, if neither spare is for it.
pub fn longer_word(puzzle: Puzzle, beam: Int) -> Text { shine(puzzle.brightest())[beam].text() }

// The cells on the beam's way to its word.
pub fn route(puzzle: Puzzle, beam: Int) -> List<Cell> {
  shine(puzzle.solved())[beam].path.map(ray => ray.cell)
}

// The mirrors on the beam's way to its word that are still wrong, with the tilts that they need.
pub fn mirrors_to_turn(puzzle: Puzzle, beam: Int, field: Field) -> Setting {
  claim every cell: Cell {
    every tilt: Tilt {
      result.has((cell, tilt))
        == (route(puzzle, beam).has(cell)
          and puzzle.solved().board.tilt_at(cell) == tilt
          and field.board.tilt_at(cell) != tilt)
    }
  }

  cells = route(puzzle, beam)
  puzzle.solved().board
    .setting()
    .filter(((cell, tilt)) => field.board.tilt_at(cell) != tilt and cells.has(cell))
}

pub fn spares_on_route(puzzle: Puzzle, beam: Int, field: Field) -> List<SpareId> {
  cells = route(puzzle, beam)
  spares: [SpareId; 2] = [0, 1]
  spares.filter(spare => field.spares[spare].cell is some(cell) and cells.has(cell))
}

// From any point in play, turning just the marked mirrors makes the beam what it is when solved.
pub proof fn the_dashes_lead_to_the_word(puzzle: Puzzle, beam: Int, field: Field) {
  require have_same_pieces(field, puzzle.start) and 0 <= beam < field.suns.size
  require spares_on_route(puzzle, beam, field).is_empty()

  spec turned = swiveled(field, mirrors_to_turn(puzzle, beam, field))
  claim if shine(turned) returns beams { beams[beam] == shine(puzzle.solved())[beam] }

  spec solved = puzzle.solved()
  prove every cell in route(puzzle, beam) {
    turned.board.tilt_at(cell) == solved.board.tilt_at(cell)
  }

  prove every cell in route(puzzle, beam) { turned.letter_at(cell) == solved.letter_at(cell) }
  a_beam_depends_only_on_what_it_meets(solved, turned, field.suns[beam])
}
