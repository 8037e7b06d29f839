// Moves a field's start, if a word that was added since it was drafted would light the town.
import random { Rng }

import ../rules/beam { Beam, shine }
import ../rules/field { Field, Setting, swiveled }
import ../rules/grid { Tilt }

// Turns mirrors until no beam arrives spelling a listed word. The list decides only when to stop,
// and not what to turn, so a longer list gives the same start unless it lights that one.
pub fn turns_to_darken(origin: Field, is_listed: fn(Str) -> Bool, edit rng: Rng) -> Setting {
  claim result.is_empty() == not is_lit(swiveled(origin, []), is_listed)
  claim not is_lit(swiveled(origin, result), is_listed)

  var turns: Setting = []
  while is_lit(swiveled(origin, turns), is_listed) {
    field = swiveled(origin, turns)
    cells = arrivals(field).flat_map(beam => beam.path.map(ray => ray.cell))
    mirror = rng.choice(cells.filter(cell => field.board.has_mirror(cell)))
      else panic("a draft starts dark, so none of its words arrives without a mirror")
    turns.push((mirror, Tilt.all[rng.below(4)]))
  }

  turns
}

fn is_lit(field: Field, is_listed: fn(Str) -> Bool) -> Bool {
  arrivals(field).any(beam => is_listed(beam.text()))
}

fn arrivals(field: Field) -> List<Beam> { shine(field).filter(beam => beam.fate == :arrived) }
