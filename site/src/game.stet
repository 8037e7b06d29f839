// The field that's being played.
import ./places { Place }
import ./rules/field { Field, Move }
import ./rules/goals { Goal }
import ./rules/grid { Cell }
import ./rules/puzzle as puzzles
import ./rules/tower

pub var place = Place.stop(1)
pub live puzzle = @place.puzzle()

var moves: List<Move> = []

pub live field: Field = @puzzle.start.after(@moves)
pub live readings = puzzles.readings(@field)
pub live windows_lit = tower.windows_lit(@readings)
pub live goals_met = goals.goals_met(@readings, @puzzle.windows)
pub live is_won = @goals_met.size == Goal.all.size

pub fn play(move: Move) { @moves = @field.after([move]).moves_from(@puzzle.start) }

pub fn turn_mirror(cell: Cell, steps: Int) {
  if @field.board.tilt_at(cell) is some(tilt) { play(:swivel(cell, tilt.turned(steps))) }
}
