// The field that's being played.
import router
import storage

import ./places { Place }
import ./progress as records { Progress, Record }
import ./rules/field { Field, Move }
import ./rules/goals { Goal }
import ./rules/grid { Cell }
import ./rules/puzzle as puzzles
import ./rules/tower

live saved = storage.slot("progress", Progress {})
pub live progress = @saved.value

live linked_place = Place.from_id(router.query("field") else "")
pub live place: Place = @linked_place else Place.from_id(@progress.last_played) else :stop(1)
pub live puzzle = @place.puzzle()
pub live record = @progress.record(@place.id(), @puzzle)

pub live field: Field = @puzzle.start.after(@record.moves)
pub live readings = puzzles.readings(@field)
pub live windows_lit = tower.windows_lit(@readings)
pub live goals_met = goals.goals_met(@readings, @puzzle.windows)
pub live is_won = @goals_met.size == Goal.all.size

// Once the address names the place, it can be shared, and play in another tab can't change it.
task name_place_in_address {
  run while @linked_place is none

  router.replace("?field={@place.id()}")
}

fn save(record: Record) {
  id = @place.id()
  @saved.change(it => {
    it.records[id] = copy record
    it.last_played = copy id
  })
}

fn arrange(field: Field) {
  var noted = copy @record
  noted.note(@puzzle, field)
  save(noted)
}

pub fn play(move: Move) { arrange(@field.after([move])) }

pub fn turn_mirror(cell: Cell, steps: Int) {
  if @field.board.tilt_at(cell) is some(tilt) { play(:swivel(cell, tilt.turned(steps))) }
}
