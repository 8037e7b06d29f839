import icons { Icon }
import widgets/toasts

import ./game
import ./views/beam_list { BeamList }
import ./views/field_view { FieldView }
import ./views/found_words { FoundWords }
import ./views/picker { Picker }
import ./views/town_view { Score, TownView }
import ./views/tray { Tray }
import ./views/victory { Victory }

var is_picking = false

view Page() {
  <div class="page dark">
    <header class="sky">
      <TownView key={game.place.id()}/>
      <hgroup>
        <h1>"Spelling With Sunbeams"</h1>
        <p>"Swivel the mirrors. Spell with light. Wake the town."</p>
      </hgroup>
    </header>
    <main>
      <FieldView key={game.place.id()}/>
      <aside>
        <Signpost/>
        <Score/>
        if game.is_won { <Victory on.browse={@is_picking = true}/> }
        <BeamList/>
        <Tray/>
        <FoundWords/>
      </aside>
    </main>
    if @is_picking { <Picker on.close={@is_picking = false}/> }
    <toasts.ToastList/>
  </div>
}

view Signpost() {
  <header class="signpost">
    <hgroup>
      <h2>{game.place.town()}</h2>
      <p>{game.place.caption()}</p>
    </hgroup>
    <button on.click={@is_picking = true}><Icon name={icons.map}/>"Fields"</button>
  </header>
}
