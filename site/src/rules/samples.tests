// Real fields, and drawn positions on them, for tests.
import random { Rng }

import ../places { Place }
import ./field { Field, Move }
import ./grid { Cell, Tilt }

pub fn place_named(id: Str) -> Place { Place.from_id(id) else panic("there's no such place") }

// The twenty fields, and the daily ones of these dates.
pub fn journey_and(dates: [Text]) -> List<Text> { List.filled_by(20, i => "{i + 1}") + dates }

// Any tilt for each mirror. Each spare draws one of the lists of spots, and then a spot from it, so
// an empty list leaves it in the tray.
pub fn drawn_position(start: Field, spots: [List<Cell>], edit rng: Rng) -> Field {
  var moves = start.board.mirrors().map(cell => Move.swivel(cell, Tilt.all[rng.below(4)]))
  for spare in 0..2 {
    if rng.choice(spots[rng.below(spots.size)]) is some(cell) { moves.push(:place(spare, cell)) }
  }

  start.after(moves)
}
