// The two spare panes.
import ../game
import ../hand
import ../player
import ../rules/field { SpareId }
import ./wording

fn letter_of(spare: SpareId) -> Text { "{Char(game.field.spares[spare].letter)}" }

live advice = if hand.carried is some(spare) {
  "Put {letter_of(spare)} on an outlined spot."
} else if game.field.spares.all(spare => spare.cell is not none) {
  "Pick one up to move it."
} else {
  "Drag one into a beam to add its letter."
}

pub view Tray() {
  <section class="tray" aria-label="Spare panes">
    for spare in 0..2 { <SparePane spare={spare}/> }
    <p><strong>"Spare panes"</strong> <small>{@advice}</small></p>
  </section>
  if hand.drag is some(drag) and drag.has_moved {
    <div class="pane dragged" aria-hidden="true" style.left="{drag.x}px" style.top="{drag.y}px">
      {letter_of(drag.spare)}
    </div>
  }
}

view SparePane(spare: SpareId) {
  <button
    class="plain pane"
    class.away={game.field.spares[spare].cell is not none}
    aria-label={wording.with_lock("Spare {letter_of(spare)}", hand.is_locked(spare))}
    aria-pressed={hand.held == spare}
    on.click={if hand.is_real_click(event) { player.choose_spare(spare) }}
    on.pointerdown={hand.press(spare, event)}
    on.pointermove={hand.move_drag(event)}
    on.pointerup={player.release(event)}
    on.pointercancel={hand.cancel_drag(event)}
  >
    {letter_of(spare)}
  </button>
}
