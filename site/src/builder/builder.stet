// Builds a puzzle from a seed. The same seed always gives the same one.
import random { Rng }

import ../rules/beam { follow, shine }
import ../rules/field { Board, Field, Move, swiveled }
import ../rules/grid { Cell, Ray }
import ../rules/puzzle { Puzzle }
import ../rules/words { is_original }
import ./dark_start { turns_to_darken }
import ./draft { Draft }
import ./layout { Layout, lay_out }
import ./lettering { Lettering }
import ./plan { Plan }
import ./routes { routes_to_tower }
import ./spares { choose_spares }

const candidates = 4
const letterings_per_layout = 60
const tries_per_detour = 6
const tries_per_scramble = 10
const origins_per_field = 40

pub fn build(plan: Plan, seed: Int) -> Puzzle {
  // The start stays where the seed put it, unless a listed word would light the town there.
  claim result.start == result.origin
    or any beam in shine(result.origin) { beam.fate == :arrived and words.is_listed(beam.text()) }

  var rng = random.new(seed)
  Draft { origin, setting, placements } = best_draft(plan, edit rng)

  // Refused words count too, or else refusing an added word would move a start back again.
  turns = turns_to_darken(origin, text => words.is_listed(text), edit rng)
  Puzzle.of(origin, setting, placements, turns: turns)
    else panic("the tower accepts every everyday word")
}

// Of a few candidates, this takes the one with the most words to be found.
fn best_draft(plan: Plan, edit rng: Rng) -> Draft {
  // The words that have been added or refused have no say in it.
  claim words.is_word never called and words.is_listed never called

  built = List.filled_by(candidates, _ => candidate(plan, edit rng))
  best =
    built.max_by(found => spellable(found.origin).size) else panic("there's always a candidate")

  // A hamlet is so small that spreading its beams out would all but solve it.
  if plan == :hamlet { best } else { spread_out(best, edit rng) }
}

// Scrambles the mirrors again, for an origin in which the beams cross the field and aren't in a
// knot.
fn spread_out(built: Draft, edit rng: Rng) -> Draft {
  var best = built
  for _ in 0..origins_per_field {
    other = scramble(built.solved(), built.placements, edit rng) else continue
    if spread(other.origin) > spread(best.origin) { best = other }
  }

  best
}

fn spread(field: Field) -> Int {
  visited = shine(field).flat_map(beam => beam.path.map(ray => ray.cell))
  repeats = visited.size - Set.of(visited).size
  visited.size - 3 * repeats
}

// The original words that some beam can deliver without a spare.
fn spellable(field: Field) -> Set<Text> {
  spellings = all_routes(field.board, field.suns).map(route => field.letters_along(route))
  Set.of(spellings.filter(text => is_original(text)))
}

fn all_routes(board: Board, suns: [Ray]) -> List<List<Cell>> {
  suns.flat_map(sun => routes_to_tower(board, sun))
}

fn candidate(plan: Plan, edit rng: Rng) -> Draft {
  loop {
    lengths = List.filled_by(plan.beams, _ => rng.between(plan.shortest, plan.longest))
    layout = lay_out(plan, lengths, edit rng) else continue
    for _ in 0..letterings_per_layout {
      if furnish(plan, layout, lengths, edit rng) is some(found) { return found }
    }
  }
}

fn furnish(plan: Plan, layout: Layout, lengths: [Int], edit rng: Rng) -> Draft? {
  var lettering = Lettering { board: layout.board }
  for i, sun in layout.suns {
    route = follow(layout.board, sun).path.map(ray => ray.cell)
    _ = try lettering.plant(route, lengths[i], edit rng)
  }

  // The spares are still in the tray here, so any letters will do.
  (first, second) = try choose_spares(Field(lettering.board, layout.suns, ['A', 'A']), edit rng)
  plant_detours(edit lettering, layout.suns, plan, edit rng)
  solved = Field(lettering.board, layout.suns, [first.letter, second.letter])
  scramble(solved, [:place(0, first.cell), :place(1, second.cell)], edit rng)
}

// Other ways to the tower spell words too, where one fits. They tempt the player to turn a mirror
// that another beam needs.
fn plant_detours(edit lettering: Lettering, suns: [Ray], plan: Plan, edit rng: Rng) {
  for route in all_routes(lettering.board, suns).sorted_by(route => route.size) {
    for _ in 0..tries_per_detour {
      length = rng.between(words.shortest, plan.longest)
      if lettering.plant(route, length, edit rng) is not none { break }
    }
  }
}

fn scramble(solved: Field, placements: [Move], edit rng: Rng) -> Draft? {
  setting = solved.board.setting()
  for _ in 0..tries_per_scramble {
    scrambled = setting.map(((cell, tilt)) => (cell, tilt.turned(rng.below(4))))
    found = Draft { origin: swiveled(solved, scrambled), setting, placements }
    if found.is_sound() { return found }
  }

  none
}
