import widgets/toasts

import ./views/found_words { FoundWords }
import ./views/tray { Tray }
import ./views/beam_list { BeamList }
import ./views/field_view { FieldView }
import ./views/town_view { Score, TownView }

view Page() {
  <div class="page dark">
    <header class="sky">
      <TownView/>
      <hgroup>
        <h1>"Spelling With Sunbeams"</h1>
        <p>"Swivel the mirrors. Spell with light. Wake the town."</p>
      </hgroup>
    </header>
    <main>
      <FieldView/>
      <aside><Score/><BeamList/><Tray/><FoundWords/></aside>
    </main>
    <toasts.ToastList/>
  </div>
}
