import icons { Icon }
import widgets/toasts
import widgets/tooltips

import ./game
import ./guide
import ./hunt
import ./player
import ./sound
import ./views/beam_list { BeamList }
import ./views/clue_view { ClueView }
import ./views/coach { Coach }
import ./views/commands
import ./views/field_view { FieldView }
import ./views/found_words { FoundWords }
import ./views/help { Help }
import ./views/picker { Picker }
import ./views/refusal_view { RefusalView }
import ./views/toolbar { Toolbar }
import ./views/town_view { Score, TownView }
import ./views/tray { Tray }
import ./views/victory { Victory }
import ./views/word_book { WordBook }

// Nothing is saved but a move, the words that arrive as a field opens, help, a medal, or the
// sound's switch.
claim never uses Storage.set except [
  game.save,
  game.save_opening,
  hunt.note_help,
  hunt.award_medal,
  sound.toggle,
]

// Only a press of a bulb or a clue marks a word as helped.
claim never uses hunt.note_help except [guide.ask, guide.ask_about]

// Every move is made by way of player.stet, where the tab first catches up with the others.
claim never uses game.save except [
  player.click_square,
  player.turn_mirror_back,
  player.choose_spare,
  player.return_spare,
  player.release,
  player.undo,
  player.redo,
  player.start_over,
]

var is_picking = false
var is_reading_help = false
var is_reading_book = false

fn press_key(event: KeyEvent) {
  commands.press(event)
  field_view.move_cursor(event)
}

view Page() {
  <div class="page dark" on.keydown={press_key(event)}>
    <header class="sky">
      <TownView key={game.place.id()}/>
      <hgroup>
        <h1>"Spelling With Sunbeams"</h1>
        <p>"Swivel the mirrors. Spell with light. Wake the town."</p>
      </hgroup>
    </header>
    <main>
      <FieldView key={game.place.id()}/>
      <aside>
        <Signpost/>
        <Score/>
        <FoundWords on.open={@is_reading_book = true}/>
        if game.is_won { <Victory on.browse={@is_picking = true}/> } else { <Coach/> }
        <ClueView/>
        <BeamList/>
        <Tray/>
        <Toolbar/>
      </aside>
    </main>
    if @is_picking { <Picker on.close={@is_picking = false}/> }
    if @is_reading_help { <Help on.close={@is_reading_help = false}/> }
    if @is_reading_book { <WordBook on.close={@is_reading_book = false}/> }
    <RefusalView/>
    <toasts.ToastList/>
    <tooltips.Tooltips/>
  </div>
}

view Signpost() {
  live sound_label = if sound.is_on { "Mute" } else { "Unmute" }

  <header class="signpost">
    <hgroup>
      <h2>{game.place.town()}</h2>
      <p>{game.place.caption()}</p>
    </hgroup>
    <button
      class="ghost icon"
      aria-label={@sound_label}
      data-tip={@sound_label}
      on.click={sound.toggle()}
    >
      <Icon name={if sound.is_on { icons.volume_2 } else { icons.volume_x }}/>
    </button>
    <button
      class="ghost icon"
      aria-label="How to play"
      data-tip="How to play"
      on.click={@is_reading_help = true}
    >
      <Icon name={icons.circle_question_mark}/>
    </button>
    <button on.click={@is_picking = true}><Icon name={icons.map}/>"Fields"</button>
  </header>
}
