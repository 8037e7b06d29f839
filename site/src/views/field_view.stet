// The field's canvas. An invisible button lies over each square, so that keys and screen readers
// can play as well as a pointer can.
import browser
import icons { Icon }

import ../game
import ../guide
import ../hand
import ../picture/ground
import ../picture/motion { Motion }
import ../picture/paint { Tint }
import ../picture/scene { Scene }
import ../player
import ../rules/field { Move }
import ../rules/grid { Cell, Heading }
import ./frames
import ./wording

// The field is one stop for the Tab key, at this square, and the arrow keys move within it.
var cursor = Cell { column: 0, row: 0 }
live tab_stop = if game.field.board.has(@cursor) { @cursor } else { Cell { column: 0, row: 0 } }

live scene = Scene {
  field: game.field,
  readings: game.readings,
  marks: guide.marks,
  carries: guide.carries,
  power: min(F64(game.windows_lit) / F64(game.puzzle.windows), 1.0),
}

fn animate(canvas: HTMLCanvasElement) {
  pen = canvas.get_context("2d") else return
  var motion = Motion {}
  var before = await Window.next_frame()
  loop {
    now = await Window.next_frame()
    frame = frames.between(before, now)
    before = now
    motion.advance(@scene.field.board, @scene.beams(), frame.seconds)
    @scene.draw(pen, motion, frame.clock)
  }
}

pub view FieldView() {
  live board = game.field.board

  <div class="field" style.--rim="{100.0 * ground.margin / ground.extent(@board)}%">
    <canvas id="field" aria-hidden="true" on.mount={await animate(element)}></canvas>
    <div class="rim across" aria-hidden="true">
      for column in 0..@board.side { <span>{wording.column_name(column)}</span> }
    </div>
    <div class="rim down" aria-hidden="true">
      for row in 0..@board.side { <span>{wording.row_name(row)}</span> }
    </div>
    <div
      id="squares"
      class="squares"
      role="group"
      aria-label="The field"
      style.--side={@board.side}
    >
      for cell in @board.cells() key wording.square_name(cell) { <Square cell={cell}/> }
    </div>
  </div>
}

fn square_id(cell: Cell) -> HtmlName { "square-{cell.column}-{cell.row}" }

table arrow_heading(key: Str) -> Heading? {
  "ArrowUp"    => :north
  "ArrowRight" => :east
  "ArrowDown"  => :south
  "ArrowLeft"  => :west
  else         => none
}

pub fn move_cursor(event: KeyEvent) {
  if event.alt or event.ctrl or event.meta { return }
  next = @tab_stop.toward(arrow_heading(event.key) else return)
  event.prevent_default()
  Window.focus(square_id(if game.field.board.has(next) { next } else { @tab_stop }))
}

fn can_play(move: Move) -> Bool { game.field.allows(move) and game.blocker(move) is none }

view Square(cell: Cell) {
  live spare = game.field.spare_at(cell)
  live holder = game.locks.holder(game.field, cell)

  <button
    id={square_id(cell)}
    tabindex={if cell == @tab_stop { 0 } else { -1 }}
    class="plain square"
    class.mirror={game.field.board.has_mirror(cell)}
    class.spare={@spare is not none}
    class.free={hand.carried is some(carried) and can_play(:place(carried, cell))}
    class.locked={@holder is not none}
    aria-label={wording.with_lock(wording.square_label(game.field, cell), @holder is not none)}
    on.click={
      if hand.is_real_click(event) {
        player.click_square(cell, if event.shift { -1 } else { 1 })
      }
    }
    on.focus={@cursor = cell}
    on.contextmenu.prevent={player.turn_mirror_back(cell)}
    on.pointerdown={player.press_square(cell, event)}
    on.pointermove={hand.move_drag(event)}
    on.pointerup={player.release(event)}
    on.pointercancel={hand.cancel_drag(event)}
  >
    if @holder is some(beam) {
      <span class="padlock tint-{Tint.all[beam].name}"><Icon name={icons.lock}/></span>
    }
  </button>
}
