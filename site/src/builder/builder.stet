// Builds a puzzle from a seed. The same seed always gives the same one.
import random { Rng }

import ../rules/beam { follow }
import ../rules/field { Field, Move }
import ../rules/puzzle { Puzzle }
import ./layout { Layout, lay_out }
import ./lettering { Lettering }
import ./plan { Plan }
import ./spares { choose_spares }

const letterings_per_layout = 60
const scrambles_per_field = 10

pub fn build(plan: Plan, seed: Int) -> Puzzle {
  var rng = random.new(seed)
  loop {
    lengths = List.filled_by(plan.beams, _ => rng.between(plan.shortest, plan.longest))
    layout = lay_out(plan, lengths, edit rng) else continue
    for _ in 0..letterings_per_layout {
      if furnish(layout, lengths, edit rng) is some(puzzle) { return puzzle }
    }
  }
}

fn furnish(layout: Layout, lengths: [Int], edit rng: Rng) -> Puzzle? {
  var lettering = Lettering { board: layout.board }
  for i, sun in layout.suns {
    route = follow(layout.board, sun).path.map(ray => ray.cell)
    _ = try lettering.plant(route, lengths[i], edit rng)
  }

  // The spares are still in the tray here, so any letters will do.
  (first, second) = try choose_spares(Field(lettering.board, layout.suns, ['A', 'A']), edit rng)
  solved = Field(lettering.board, layout.suns, [first.letter, second.letter])
  scramble(solved, [:place(0, first.cell), :place(1, second.cell)], edit rng)
}

fn scramble(solved: Field, placements: [Move], edit rng: Rng) -> Puzzle? {
  setting = solved.board.setting()
  for _ in 0..scrambles_per_field {
    scrambled = setting.map(((cell, tilt)) => (cell, tilt.turned(rng.below(4))))
    if Puzzle.of(puzzle.swiveled(solved, scrambled), copy setting, copy placements) is some(found) {
      return found
    }
  }

  none
}
