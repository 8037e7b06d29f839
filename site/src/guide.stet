// The hints that have been asked for on this field.
import ./game
import ./hunt
import ./picture/paint { Tint }
import ./picture/scene { Mark }
import ./places { Place }
import ./rules/hints { Hint, hint_text, mirrors_to_turn, next_hint, words_named }

data Asked { place: Place, hints: Map<Int, Hint> = Map() }

var last_asked = Asked { place: game.place }

// What was asked on the last field mustn't give this one's words away, even for a moment.
live asked = if @last_asked.place == game.place { @last_asked } else { Asked { place: game.place } }

pub live shown = @asked.hints

live given_away = @shown.keys()
  .flat_map(beam => words_named(game.puzzle, beam, @shown[beam], game.field))
  .filter(word => not hunt.found.has(word) and not hunt.helped.has(word))

pub live marks = Tint.all[..game.readings.size].flat_map(tint => marks_for(Int(tint)))

task forget_last_field {
  restart on game.place

  @last_asked = Asked { place: game.place }
}

// An open hint follows the spares, so it can come to name a word without being pressed.
task mark_help {
  restart on game.place, @given_away

  if not @given_away.is_empty() { hunt.note_help(@given_away) }
}

pub fn ask(beam: Int) {
  var hints = @shown
  match next_hint(game.puzzle, beam, hints.get(beam), game.field) {
    some(hint) => hints[beam] = hint
    none => _ = hints.swap_remove(beam)
  }

  @last_asked = Asked { place: game.place, hints }
}

pub fn text_for(beam: Int) -> Text? {
  hint_text(game.puzzle, beam, try @shown.get(beam), game.field)
}

fn marks_for(beam: Int) -> List<Mark> {
  if @shown.get(beam) is not some(:word | :spare) { return [] }
  mirrors_to_turn(game.puzzle, beam, game.field)
    .map(((cell, tilt)) => Mark { cell, tilt, tint: Tint.all[beam] })
}
