// The spare pane that the player is holding. A click picks one up until the next click puts it
// down, and a drag carries it until it's let go.
import page

import ./game
import ./refusal
import ./rules/field { SpareId }
import ./rules/grid { Cell }

// `x` and `y` are the pointer's place in the window.
pub data Drag { spare: SpareId, pointer: Int, x: F64, y: F64, has_moved: Bool = false }

const slack_pixels = 6.0

pub var held: SpareId? = none
pub var drag: Drag? = none

// The spot that the held spare was picked up from, or none if it came from the tray.
var home: Cell? = none

// Whether the latest press has carried a spare off the element where it began.
var has_left_element = false

pub live carried: SpareId? = if @drag is some(drag) and drag.has_moved { drag.spare } else { @held }

// Whatever puts a spare on the field takes it out of the hand.
tested claim if @held is some(spare) { game.field.spares[spare].cell is none }

// Undo, Redo or another tab can place the spare that's held.
live has_been_placed = @held is some(spare) and game.field.spares[spare].cell is not none

task let_go_once_placed {
  run while @has_been_placed

  @held = none
}

task arrive_empty_handed {
  restart on game.place

  empty()
}

// A handler can't wait for the task to let go of a spare that it has only just heard is placed.
pub fn let_go_if_placed() {
  if @has_been_placed { @held = none }
}

pub fn empty() {
  @held = none
  @drag = none
}

pub fn pick_up_or_put_back(spare: SpareId) {
  spot = game.field.spares[spare].cell
  if not game.play(:lift(spare)) { return }
  @home = spot
  @held = if @held == spare { none } else { spare }
}

// The held spare stays in the tray if its spot has been taken or is in a locked beam, or a drag has
// picked up the other. If another tab has placed it meanwhile, it stays there.
pub fn return_home() {
  if @held is some(spare) and @home is some(cell) and @carried == spare {
    game.play(:place(spare, cell))
  }

  empty()
}

pub fn put_down(spare: SpareId, cell: Cell) {
  if not game.field.allows(:place(spare, cell)) { return refusal.show(:no_spot) }
  if game.play(:place(spare, cell)) { @held = none }
}

pub fn is_locked(spare: SpareId) -> Bool { game.blocker(:lift(spare)) is not none }

// A press on a spare starts to drag it. One that's locked stays put, and is refused at the end.
pub fn press(pressed: SpareId?, event: PointerEvent) {
  if event.button != 0 or is_from_other_pointer(event) { return }
  @has_left_element = false
  spare = pressed else return
  @drag = Drag { spare, pointer: event.id, x: event.client_x, y: event.client_y }
}

pub fn move_drag(event: PointerEvent) {
  current = @drag else return
  if is_from_other_pointer(event) { return }
  if not is_over_element(event) { @has_left_element = true }
  distance = (event.client_x - current.x).abs() + (event.client_y - current.y).abs()
  if current.has_moved or (distance > slack_pixels and not is_locked(current.spare)) {
    @drag = Drag { ..current, x: event.client_x, y: event.client_y, has_moved: true }
  }
}

// Returns the spare to drop, or none if the press was only a click or isn't the drag's.
pub fn end_drag(event: PointerEvent) -> SpareId? {
  Drag { spare, .. } = try @drag
  if is_from_other_pointer(event) { return none }
  @drag = none
  if has_stayed_put(event) { none } else { spare }
}

// A spare that's let go outside the field goes back to the tray.
pub fn drop(spare: SpareId, event: PointerEvent) {
  // A locked spare never left its spot, so where it's let go doesn't matter, and if the other spare
  // is held it stays held.
  if game.blocker(:lift(spare)) is some(beam) { return refusal.show(:locked(beam)) }
  @held = none
  if cell_under(event) is some(cell) { put_down(spare, cell) } else { game.play(:lift(spare)) }
}

pub fn cancel_drag(event: PointerEvent) {
  if not is_from_other_pointer(event) { @drag = none }
}

// A drag belongs to the pointer that began it.
fn is_from_other_pointer(event: PointerEvent) -> Bool {
  @drag is some(drag) and drag.pointer != event.id
}

// The end of a drag also sends a click to the element where it began, wherever the pointer is.
pub fn is_real_click(event: PointerEvent) -> Bool {
  event.click_count == 0 or has_stayed_put(event)
}

fn has_stayed_put(event: PointerEvent) -> Bool { is_over_element(event) and not @has_left_element }

fn is_over_element(event: PointerEvent) -> Bool {
  0.0 <= event.x <= event.width and 0.0 <= event.y <= event.height
}

fn cell_under(event: PointerEvent) -> Cell? {
  squares = try page.rect("#squares")
  board = game.field.board
  column = (event.client_x - squares.x) / squares.width * F64(board.side)
  row = (event.client_y - squares.y) / squares.height * F64(board.side)
  cell = Cell { column: try column.floor().to_int(), row: try row.floor().to_int() }
  if board.has(cell) { cell } else { none }
}
