import ./views/beam_list { BeamList }
import ./views/field_view { FieldView }

view Page() {
  <div class="page dark">
    <header><h1>"Spelling With Sunbeams"</h1></header>
    <main>
      <FieldView/>
      <aside><BeamList/></aside>
    </main>
  </div>
}
