// Hints give away the setting that a field was built around, a little at a time for each beam.
import ./beam { a_beam_depends_only_on_what_it_meets, shine }
import ./field { Field, Move, Setting, SpareId, have_same_pieces, swivels }
import ./grid { Cell, Tilt }
import ./locks { Locks }
import ./puzzle { Puzzle, swiveled }

pub type Hint = first_letter | word | spare

// What an open bulb shows. An offer keeps its hint back until the next press.
pub type Bulb = offering(Hint) | showing(Hint)

pub fn Bulb.hint(self) -> Hint? {
  if self is :showing(hint) { hint } else { none }
}

// Returns none if the press closes the bulb.
pub fn press_bulb(puzzle: Puzzle, beam: Int, was: Bulb?, field: Field, found: [Text]) -> Bulb? {
  // A first press may be a slip, so it spells out no word that the player has yet to find.
  claim if was is none and result is some(:showing(hint)) {
    every word in words_named(puzzle, beam, hint) { found.has(word) }
  }

  // No hint is kept back needlessly, or for a second time.
  claim if result is some(:offering(hint)) {
    was is none and any word in words_named(puzzle, beam, hint) { not found.has(word) }
  }

  claim if was is some(:offering(hint)) { result == :showing(hint) }
  claim (result is none) == (was == :showing(:spare))

  if was is some(:offering(hint)) { return :showing(hint) }
  hint = try next_hint(puzzle, beam, was?.hint(), field)
  gives_away = words_named(puzzle, beam, hint).any(word => not found.has(word))
  if was is none and gives_away { :offering(hint) } else { :showing(hint) }
}

// Returns none after the last hint. Those that have nothing left to tell are skipped. A beam can
// spell its word and still miss the tower, or take a way that has no room for the spare.
fn next_hint(puzzle: Puzzle, beam: Int, shown: Hint?, field: Field) -> Hint? {
  if shown == :spare { return none }
  if shown == :word { return :spare }
  spelling = shine(field)[beam].text()
  if [puzzle.solved(), puzzle.brightest()].any(goal => shine(goal)[beam].text() == spelling) {
    return if mirrors_to_turn(puzzle, beam, field).is_empty() { :spare } else { :word }
  }

  if shown is none { :first_letter } else { :word }
}

pub fn hint_text(puzzle: Puzzle, beam: Int, hint: Hint, field: Field) -> Text {
  word = shine(puzzle.solved())[beam].text()
  longer = shine(puzzle.brightest())[beam].text()
  in_the_way =
    spares_on_route(puzzle, beam, field).map(spare => "{Char(field.spares[spare].letter)}")
  dashes = "Dashes mark the mirrors to turn."
  match hint {
    :first_letter => "Try {word.size} letters, starting with {word[..1]}."
    :word if in_the_way.is_empty() => "Try {word}. {dashes}"
    :word if field.letters_along(route(puzzle, beam)) == longer =>
      "Try {word}. {dashes} Your spare then makes it longer."
    :word => "Try {word}. {dashes} Then take the spare {in_the_way.join(" and ")} out of the beam."
    :spare if longer == word => "{word} needs no spare."
    :spare => "A spare turns {word} into {longer}."
  }
}

// The words that the hint's text spells out. They're the same in every position, so no move can
// make an open hint give another away.
pub fn words_named(puzzle: Puzzle, beam: Int, hint: Hint) -> List<Text> {
  word = shine(puzzle.solved())[beam].text()
  longer = shine(puzzle.brightest())[beam].text()
  match hint {
    :first_letter => []
    :word => [word]
    :spare => [word, longer]
  }
}

// The mirrors on the beam's way to its word that are still wrong, with the tilts that they need.
pub fn mirrors_to_turn(puzzle: Puzzle, beam: Int, field: Field) -> Setting {
  claim every cell: Cell {
    every tilt: Tilt {
      result.has((cell, tilt))
        == (route(puzzle, beam).has(cell)
          and puzzle.solved().board.tilt_at(cell) == tilt
          and field.board.tilt_at(cell) != tilt)
    }
  }

  cells = route(puzzle, beam)
  puzzle.solved().board
    .setting()
    .filter(((cell, tilt)) => field.board.tilt_at(cell) != tilt and cells.has(cell))
}

// The locks that have to open before the hint can be obeyed. If that can be done in several ways,
// they're those of the way that needs the fewest.
pub fn locks_against(
  puzzle: Puzzle,
  beam: Int,
  hint: Hint,
  field: Field,
  locks: Locks,
) -> List<Int> {
  if hint == :first_letter { return [] }
  turns = mirrors_to_turn(puzzle, beam, field)
  carries_called_for(puzzle, beam, hint, field)
      .map(carries => locks.in_the_way(field, carries + swivels(turns)))
      .min_by(beams => (beams.size, beams))
    else panic("one of the spares makes the longer word")
}

// Each way of moving the spares that would satisfy the hint. The last hint names no spot, and the
// spares can be twins, so any placing that makes its longer word will do.
fn carries_called_for(puzzle: Puzzle, beam: Int, hint: Hint, field: Field) -> List<List<Move>> {
  (solved, cells) = (puzzle.solved(), route(puzzle, beam))
  longer = shine(puzzle.brightest())[beam].text()
  if field.letters_along(cells) == longer { return [[]] }
  on_route = spares_on_route(puzzle, beam, field)
  if hint == :word or solved.letters_along(cells) == longer {
    return [on_route.map(spare => Move.lift(spare))]
  }

  var ways = List<List<Move>>()
  for spare in 0..2 {
    clearing = on_route.filter(other => other != spare).map(other => Move.lift(other))
    for cell in cells {
      placing = Move.place(spare, cell)
      if solved.after([placing]).letters_along(cells) != longer { continue }
      ways.push(if field.spare_at(cell) == spare { clearing } else { clearing + [placing] })
    }
  }

  ways
}

fn spares_on_route(puzzle: Puzzle, beam: Int, field: Field) -> List<SpareId> {
  cells = route(puzzle, beam)
  spares: [SpareId; 2] = [0, 1]
  spares.filter(spare => field.spares[spare].cell is some(cell) and cells.has(cell))
}

// The cells on the beam's way to its word.
fn route(puzzle: Puzzle, beam: Int) -> List<Cell> {
  shine(puzzle.solved())[beam].path.map(ray => ray.cell)
}

// From any point in play, turning just the marked mirrors makes the beam what it is when solved.
pub proof fn the_dashes_lead_to_the_word(puzzle: Puzzle, beam: Int, field: Field) {
  require have_same_pieces(field, puzzle.start) and 0 <= beam < field.suns.size
  require spares_on_route(puzzle, beam, field).is_empty()

  spec turned = swiveled(field, mirrors_to_turn(puzzle, beam, field))
  claim if shine(turned) returns beams { beams[beam] == shine(puzzle.solved())[beam] }

  spec solved = puzzle.solved()
  prove every cell in route(puzzle, beam) {
    turned.board.tilt_at(cell) == solved.board.tilt_at(cell)
  }

  prove every cell in route(puzzle, beam) { turned.letter_at(cell) == solved.letter_at(cell) }
  a_beam_depends_only_on_what_it_meets(solved, turned, field.suns[beam])
}
