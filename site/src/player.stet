// What the player can do on a field. A new kind of move gets a function here.
//
// A tab that was frozen may have missed another's moves. So each function here catches up once,
// before it looks at the field or the hand, and what it calls takes them as they stand. A claim
// in app.stet refuses a move that goes around this.
import ./game
import ./guide
import ./hand
import ./rules/field { SpareId }
import ./rules/grid { Cell }

fn catch_up() {
  game.reread_save()
  hand.let_go_if_placed()
}

// `steps` is how far a mirror turns, if that's what is there.
pub fn click_square(cell: Cell, steps: Int) {
  catch_up()
  if game.field.board.has_mirror(cell) {
    game.turn_mirror(cell, steps)
  } else if game.field.spare_at(cell) is some(spare) {
    hand.pick_up_or_put_back(spare)
  } else if hand.held is some(spare) {
    hand.put_down(spare, cell)
  }
}

pub fn turn_mirror_back(cell: Cell) {
  catch_up()
  game.turn_mirror(cell, -1)
}

pub fn choose_spare(spare: SpareId) {
  catch_up()
  hand.pick_up_or_put_back(spare)
}

pub fn return_spare() {
  catch_up()
  hand.return_home()
}

pub fn press_square(cell: Cell, event: PointerEvent) {
  catch_up()
  hand.press(game.field.spare_at(cell), event)
}

pub fn release(event: PointerEvent) {
  spare = hand.end_drag(event) else return
  catch_up()
  hand.drop(spare, event)
}

pub fn undo() {
  catch_up()
  game.undo_move()
}

pub fn redo() {
  catch_up()
  game.redo_move()
}

pub fn start_over() {
  catch_up()
  hand.empty()
  game.start_over()
}

// Unlocking doesn't look at the field, so it needn't catch up.
pub fn press_padlock(beam: Int) {
  claim never uses Storage.set

  if game.locks.has(beam) { return game.unlock(beam) }
  catch_up()
  game.lock(beam)
}

pub fn press_bulb(beam: Int) {
  catch_up()
  guide.ask(beam)
}

pub fn ask_for_clue(word: Str) {
  catch_up()
  guide.ask_about(word)
}
