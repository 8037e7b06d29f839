// Arranges the mirrors and the suns. Light takes the same way in both directions, so each beam is
// followed backward from the tower, and its sun goes where there has been room for a word.
import random { Rng }

import ../rules/beam { follow }
import ../rules/field { Board }
import ../rules/grid { Cell, Heading, Ray, Tilt, opposite }
import ./plan { Plan }

pub data Layout { board: Board, suns: List<Ray> }

// A beam that should reach one face of the tower, past this many cells of bare ground.
data Approach { face: Heading, room: Int }

const rounds = 500

// Returns none if it found no room for every word. Sun i has room for a word of lengths[i].
pub fn lay_out(plan: Plan, lengths: [Int], edit rng: Rng) -> Layout? {
  faces = rng.sample(Heading.all, lengths.size)
  approaches = List.filled_by(lengths.size, i => Approach {
    face: faces[i],
    room: lengths[i] + plan.side / 2 - 1,
  })

  var board = arrange_mirrors(plan, approaches, edit rng)
  trails = approaches.map(approach => trail(board, approach))
  if shortfall(board, approaches, trails) > 0 { return none }
  suns = trails.map(rays => Ray {
    cell: rays[rays.size - 1].cell,
    heading: opposite(rays[rays.size - 1].heading),
  })

  for sun in suns { board.put(sun.cell, :sun) }

  Layout { board, suns }
}

// Scatters the mirrors, and then moves one at a time, keeping each change that does no harm.
fn arrange_mirrors(plan: Plan, approaches: [Approach], edit rng: Rng) -> Board {
  var board = Board.bare(plan.side)
  board.put(board.center(), :tower)
  for _ in 0..plan.mirrors { add_mirror(edit board, edit rng) }

  var best = merit(board, approaches)
  for _ in 0..rounds {
    var trial = board
    if rng.choice(trial.mirrors()) is some(cell) { trial.put(cell, :ground) }
    add_mirror(edit trial, edit rng)
    score = merit(trial, approaches)
    if score >= best { (board, best) = (trial, score) }
  }

  board
}

// Mirrors never touch, so that there's room for a letter between any two. A crowded board may be
// left as it is.
fn add_mirror(edit board: Board, edit rng: Rng) {
  for _ in 0..board.side * board.side * 4 {
    cell = Cell { column: rng.below(board.side), row: rng.below(board.side) }
    if board.at(cell) == :ground
        and not Heading.all.any(way => board.has_mirror(cell.toward(way))) {
      return board.put(cell, :mirror(Tilt.all[rng.below(4)]))
    }
  }
}

// The way back from the tower, as far as the cell for the sun, unless it ends sooner.
fn trail(board: Board, approach: Approach) -> List<Ray> {
  var rays = follow(board, Ray { cell: board.center(), heading: approach.face }).path
  var ground = 0
  for i in 0..rays.size {
    if board.at(rays[i].cell) == :ground { ground += 1 }
    if ground > approach.room { return rays[..i + 1] }
  }

  rays
}

fn visits(trails: [List<Ray>], cell: Cell) -> Int {
  trails.sum(rays => rays.count(ray => ray.cell == cell))
}

// Counts the cells that the trails lack, and the suns that would stand in a beam's way.
fn shortfall(board: Board, approaches: [Approach], trails: [List<Ray>]) -> Int {
  var total = 0
  for i, rays in trails {
    total += approaches[i].room + 1 - rays.count(ray => board.at(ray.cell) == :ground)
    if visits(trails, rays[rays.size - 1].cell) > 1 { total += 1 }
  }

  total
}

// Once every word has room, what makes a field interesting is mirrors that are lit on both faces.
fn merit(board: Board, approaches: [Approach]) -> Int {
  trails = approaches.map(approach => trail(board, approach))
  var total = -8 * shortfall(board, approaches, trails)
  for rays in trails {
    turns = rays.filter(ray => board.has_mirror(ray.cell))
    shared = turns.count(ray => visits(trails, ray.cell) > 1)
    total += turns.size + 3 * min(shared, 3)
  }

  total
}
