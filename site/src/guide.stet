// The hints that have been asked for on this field.
import ./game
import ./picture/paint { Tint }
import ./picture/scene { Mark }
import ./rules/hints { Hint, hint_text, mirrors_to_turn, next_hint }

pub var shown = Map<Int, Hint>()

pub live marks = Tint.all[..game.readings.size].flat_map(tint => marks_for(Int(tint)))

task forget_last_field {
  restart on game.place

  @shown = Map()
}

pub fn ask(beam: Int) {
  match next_hint(game.puzzle, beam, @shown.get(beam), game.field) {
    some(hint) => @shown[beam] = hint
    none => _ = @shown.swap_remove(beam)
  }
}

pub fn text_for(beam: Int) -> Text? {
  hint_text(game.puzzle, beam, try @shown.get(beam), game.field)
}

fn marks_for(beam: Int) -> List<Mark> {
  if @shown.get(beam) is not some(:word | :spare) { return [] }
  mirrors_to_turn(game.puzzle, beam, game.field)
    .map(((cell, tilt)) => Mark { cell, tilt, tint: Tint.all[beam] })
}
