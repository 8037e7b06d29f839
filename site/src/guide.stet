// The bulbs' hints, or else the one word's clue, that have been asked for on this field.
import ./game
import ./hunt
import ./picture/paint { Tint }
import ./picture/scene { Carry, Mark }
import ./places { Place }
import ./rules/directions { Directions, directions_to }
import ./rules/field { Setting }
import ./rules/hints { Bulb, press_bulb, words_named }
import ./rules/solution { mirrors_to_turn }

pub type Stage = first_letter | word | way
pub data Clue { word: Text, stage: Stage }

data Asked { place: Place, bulbs: Map<Int, Bulb> = Map(), clue: Clue? = none }
  where clue is none or bulbs.is_empty()

var last_asked = Asked { place: game.place }

// What was asked on the last field mustn't give this one's words away, even for a moment.
live asked = if @last_asked.place == game.place { @last_asked } else { Asked { place: game.place } }

pub live bulbs = @asked.bulbs

pub live clue: Clue? = if @asked.clue is some(open) and not hunt.found.has(open.word) {
  open
} else {
  none
}

pub live directions: Directions? = if @clue is some(Clue { word, stage: :way }) {
  hunt.book.first_where(entry => entry.word == word).map(entry => directions_to(entry, game.field))
} else {
  none
}

pub live marks = Tint.all[..game.readings.size].flat_map(
  tint => turns_for(Int(tint)).map(((cell, tilt)) => Mark { cell, tilt, tint })
)

pub live carries: List<Carry> = if @directions is some(way) {
  way.carries.map(move => Carry { move, tint: Tint.all[way.beam] })
} else {
  []
}

task forget_last_field {
  restart on game.place

  close()
}

pub fn ask(beam: Int) {
  pressed = press_bulb(game.puzzle, beam, @bulbs.get(beam), game.field, hunt.found)
  var open = @bulbs
  match pressed {
    some(bulb) => open[beam] = bulb
    none => _ = open.swap_remove(beam)
  }

  @last_asked = Asked { place: game.place, bulbs: open }
  if pressed is some(:showing(hint)) { hunt.note_help(words_named(game.puzzle, beam, hint)) }
}

// Each press for the same word says more, until it has shown the way.
pub fn ask_about(word: Str) {
  stage: Stage = match @clue {
    some(open) if open.word == word => if open.stage == :first_letter { :word } else { :way }
    else => :first_letter
  }

  @last_asked = Asked { place: game.place, clue: Clue { word, stage } }
  if stage != :first_letter { hunt.note_help([word]) }
}

pub fn close() { @last_asked = Asked { place: game.place } }

fn turns_for(beam: Int) -> Setting {
  if @directions is some(way) and way.beam == beam { return way.turns }
  if @bulbs.get(beam) is not some(:showing(:word | :spare)) { return [] }
  mirrors_to_turn(game.puzzle, beam, game.field)
}
