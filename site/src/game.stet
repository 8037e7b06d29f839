// The field that's being played.
import storage

import ./places { Place }
import ./progress { Progress, Record }
import ./rules/field { Field, Move }
import ./rules/goals { Goal }
import ./rules/grid { Cell }
import ./rules/puzzle as puzzles
import ./rules/tower

pub var place = Place.stop(1)
pub live puzzle = @place.puzzle()

live saved = storage.slot("progress", Progress {})
pub live record = @saved.value.record(@place.id(), @puzzle)

pub live field: Field = @puzzle.start.after(@record.moves)
pub live readings = puzzles.readings(@field)
pub live windows_lit = tower.windows_lit(@readings)
pub live goals_met = goals.goals_met(@readings, @puzzle.windows)
pub live is_won = @goals_met.size == Goal.all.size

fn save(record: Record) {
  id = @place.id()
  @saved.change(it => {
    it.records[id] = copy record
    it.last_played = copy id
  })
}

fn arrange(field: Field) {
  var noted = copy @record
  noted.note(@puzzle, field)
  save(noted)
}

pub fn play(move: Move) { arrange(@field.after([move])) }

pub fn turn_mirror(cell: Cell, steps: Int) {
  if @field.board.tilt_at(cell) is some(tilt) { play(:swivel(cell, tilt.turned(steps))) }
}
