// The buttons for taking moves back.
import icons { Icon }

import ../game
import ../hand

fn start_over() {
  hand.empty()
  game.start_over()
}

pub view Toolbar() {
  <div class="row">
    <button class="ghost small" disabled={not game.can_undo} on.click={game.undo_move()}>
      <Icon name={icons.undo_2}/>"Undo"
    </button>
    <button class="ghost small" disabled={not game.can_redo} on.click={game.redo_move()}>
      <Icon name={icons.redo_2}/>"Redo"
    </button>
    <button
      class="ghost small end"
      disabled={game.field == game.puzzle.start}
      on.click={start_over()}
    >
      <Icon name={icons.rotate_ccw}/>"Start over"
    </button>
  </div>
}
