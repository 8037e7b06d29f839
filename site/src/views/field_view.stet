// The field's canvas. An invisible button lies over each square, so that keys and screen readers
// can play as well as a pointer can.
import browser

import ../game
import ../picture/ground
import ../picture/scene { Scene }
import ../rules/grid { Cell }
import ../picture/motion { Motion }
import ./frames
import ./wording

live scene = Scene {
  field: game.field,
  readings: game.readings,
  power: min(F64(game.windows_lit) / F64(game.puzzle.windows), 1.0),
}

fn animate(canvas: HTMLCanvasElement) {
  pen = canvas.get_context("2d") else return
  var motion = Motion {}
  var before = await Window.next_frame()
  loop {
    now = await Window.next_frame()
    frame = frames.between(before, now)
    before = now
    motion.advance(@scene.field.board, @scene.beams(), frame.seconds)
    @scene.draw(pen, motion, frame.clock)
  }
}

pub view FieldView() {
  live board = game.field.board

  <div class="field">
    <canvas id="field" aria-hidden="true" on.mount={await animate(element)}></canvas>
    <div
      class="squares"
      role="group"
      aria-label="The field"
      style.inset="{100.0 * ground.margin / ground.extent(@board)}%"
      style.--side={@board.side}
    >
      for cell in @board.cells() key wording.square_name(cell) { <Square cell={cell}/> }
    </div>
  </div>
}

view Square(cell: Cell) {
  <button
    id="square-{cell.column}-{cell.row}"
    class="plain square"
    class.mirror={game.field.board.has_mirror(cell)}
    aria-label={wording.square_label(game.field, cell)}
    on.click={game.turn_mirror(cell, if event.shift { -1 } else { 1 })}
    on.contextmenu.prevent={game.turn_mirror(cell, -1)}
  ></button>
}
