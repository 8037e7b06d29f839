// The field that's being played.
import router
import storage
import extra/undo

import ./places { Place }
import ./progress as records { Progress }
import ./refusal
import ./rules/field { Field, Move }
import ./rules/goals
import ./rules/grid { Cell }
import ./rules/locks { Locks }
import ./rules/puzzle as puzzles
import ./rules/tower
import ./sound

var history = undo.History<Field>.new()
pub live can_undo = @history.can_undo()
pub live can_redo = @history.can_redo()

// The position that this tab saved last, which is the one that its history leads to.
var own_position: Field? = none

pub var locks = Locks()

live saved = storage.slot(
  "progress",
  Progress(),
  from_text: Progress.from_text,
  on.outside_change: follow_other_tab(),
)

pub live progress = @saved.value

live linked_place = Place.from_id(router.query("field") else "")
pub live place: Place = @linked_place else Place.from_id(@progress.last_played) else :stop(1)
pub live puzzle = @place.puzzle()
pub live record = @progress.record(@place.id(), @puzzle)

pub live field: Field = @puzzle.origin.after(@record.moves)
pub live readings = puzzles.readings(@field)
live delivered = tower.accepted_words(@readings)
live has_unlisted_word = @delivered.any(word => not @record.words.has(word))
pub live windows_lit = tower.windows_lit(@readings)
pub live goals_met = goals.goals_met(@readings, @puzzle.windows)
pub live is_won = goals.is_won(@readings, @puzzle.windows)

// Once the address names the place, it can be shared, and play in another tab can't change it.
task name_place_in_address {
  run while @linked_place is none

  router.replace("?field={@place.id()}")
}

task forget_last_field {
  restart on @place

  @history.clear()
  @locks = Locks()
}

// A word that the tower is accepting as the field opens is found, and the next move can't lose it.
task find_arriving_words {
  restart on @place, @has_unlisted_word

  if @has_unlisted_word { save_opening() }
}

fn follow_other_tab() {
  // Once another tab has moved on this field, Undo would erase that move.
  if @field != @own_position { @history.clear() }
  @locks.open_changed(@field)
}

// The record is read inside the change, since another tab may have saved stars or words that this
// one hasn't heard of yet.
fn save(field: Field) {
  id = @place.id()
  played = @puzzle
  @saved.change(it => it.note(id, played, field))
  @own_position = field
  @locks.open_changed(field)
}

fn save_opening() {
  (id, played, opened) = (@place.id(), @puzzle, @field)
  @saved.change(it => it.note_opening(id, played, opened))
}

fn step_to(field: Field) {
  if field == @field { return }
  delivered_before = copy @delivered
  @history.record(@field)
  save(field)

  sound.tick()
  if @delivered.first_where(word => not delivered_before.has(word)) is some(word) {
    sound.chime(word.size)
    if @is_won { sound.fanfare() }
  }
}

pub fn reread_save() { @saved.read_again() }

pub fn lock(beam: Int) {
  claim never uses Storage.set

  @locks.lock(@field, beam)
}

pub fn unlock(beam: Int) {
  claim never uses Storage.set

  @locks.unlock(beam)
}

// The lowest locked beam that rules the move out.
pub fn blocker(move: Move) -> Int? { @locks.blocker(@field, move) }

// Returns false if a lock refused the move.
pub fn play(move: Move) -> ignorable Bool {
  if blocker(move) is some(beam) {
    refusal.show(:locked(beam))
    return false
  }

  var next = copy @field
  next.play(move)
  step_to(next)
  true
}

pub fn start_over() { step_to(@puzzle.start) }

pub fn turn_mirror(cell: Cell, steps: Int) {
  if @field.board.tilt_at(cell) is some(tilt) { play(:swivel(cell, tilt.turned(steps))) }
}

pub fn undo_move() {
  var earlier = copy @field
  if @history.undo(edit earlier) { save(earlier) }
}

pub fn redo_move() {
  var later = copy @field
  if @history.redo(edit later) { save(later) }
}
