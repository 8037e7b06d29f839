// The locks that stand in a hint's way.
import ./field { Field, Move, swivels }
import ./hints { Hint }
import ./locks { Locks }
import ./puzzle { Puzzle }
import ./solution { longer_word, mirrors_to_turn, route, spares_on_route }

// The locks that have to open before the hint can be obeyed. If that can be done in several ways,
// they're those of the way that needs the fewest.
pub fn locks_against(
  puzzle: Puzzle,
  beam: Int,
  hint: Hint,
  field: Field,
  locks: Locks,
) -> List<Int> {
  if hint == :first_letter { return [] }
  turns = mirrors_to_turn(puzzle, beam, field)
  carries_called_for(puzzle, beam, hint, field)
      .map(carries => locks.in_the_way(field, carries + swivels(turns)))
      .min_by(beams => (beams.size, beams))
    else panic("one of the spares makes the longer word")
}

// Each way of moving the spares that would satisfy the hint. The last hint names no spot, and the
// spares can be twins, so any placing that makes its longer word will do.
fn carries_called_for(puzzle: Puzzle, beam: Int, hint: Hint, field: Field) -> List<List<Move>> {
  (solved, cells, longer) = (puzzle.solved(), route(puzzle, beam), longer_word(puzzle, beam))
  if field.letters_along(cells) == longer { return [[]] }
  on_route = spares_on_route(puzzle, beam, field)
  if hint == :word or solved.letters_along(cells) == longer {
    return [on_route.map(spare => Move.lift(spare))]
  }

  var ways = List<List<Move>>()
  for spare in 0..2 {
    clearing = on_route.filter(other => other != spare).map(other => Move.lift(other))
    for cell in cells {
      placing = Move.place(spare, cell)
      if solved.after([placing]).letters_along(cells) != longer { continue }
      ways.push(if field.spare_at(cell) == spare { clearing } else { clearing + [placing] })
    }
  }

  ways
}
