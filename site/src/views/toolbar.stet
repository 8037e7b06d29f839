// The buttons for taking moves back.
import icons { Icon }

import ../game
import ../player

pub view Toolbar() {
  <div class="row">
    <button class="ghost small" disabled={not game.can_undo} on.click={player.undo()}>
      <Icon name={icons.undo_2}/>"Undo"
    </button>
    <button class="ghost small" disabled={not game.can_redo} on.click={player.redo()}>
      <Icon name={icons.redo_2}/>"Redo"
    </button>
    <button
      class="ghost small end"
      disabled={game.field == game.puzzle.start}
      on.click={player.start_over()}
    >
      <Icon name={icons.rotate_ccw}/>"Start over"
    </button>
  </div>
}
