// Arranges the mirrors and the suns. Light takes the same way in both directions, so each beam is
// followed backward from the tower, and its sun goes where there has been room for a word.
import random { Rng }

import ../rules/beam { follow }
import ../rules/field { Board, Side }
import ../rules/grid { Cell, Heading, Ray, Tilt, opposite }
import ./plan { Plan }

pub data Layout { board: Board, suns: List<Ray> }

// A beam that should reach one face of the tower, past this many cells of bare ground.
data Approach { face: Ray, room: Int }

const rounds = 300

// Returns none if it fell short of the plan. Sun i has room for a word of lengths[i].
pub fn lay_out(plan: Plan, lengths: [Int], edit rng: Rng) -> Layout? {
  tower = Cell { column: middle_lane(plan.side, edit rng), row: middle_lane(plan.side, edit rng) }
  faces = rng.sample(Heading.all, lengths.size).map(heading => Ray { cell: tower, heading })
  approaches =
    List.filled_by(lengths.size, i => Approach { face: faces[i], room: lengths[i] + plan.gaps })

  var board = with_lanes(plan.side)
  board.put(tower, :tower)
  for _ in 0..plan.mirrors { add_mirror(edit board, edit rng) }
  improve(edit board, approaches, edit rng)

  trails = approaches.map(approach => trail(board, approach))
  if shortfall(board, approaches, trails) > 0 { return none }
  if board.mirrors().count(cell => is_shared(trails, cell)) < plan.shared { return none }
  suns = trails.map(rays => sun_for(rays))
  for sun in suns { board.put(sun.cell, :sun) }

  Layout { board, suns }
}

// Every other row and column is a lane, and mirrors stand where lanes cross. So whichever way a
// mirror is turned, there's usually another one ahead, with room for a letter in between.
fn with_lanes(side: Side) -> Board {
  var board = Board.bare(side)
  for cell in board.cells() {
    if cell.column % 2 == 1 and cell.row % 2 == 1 { board.put(cell, :scrub) }
  }

  board
}

fn middle_lane(side: Side, edit rng: Rng) -> Int { 2 * rng.between(side / 4, (side + 1) / 4) }

// A plan always has fewer mirrors than crossings.
fn add_mirror(edit board: Board, edit rng: Rng) {
  lanes = board.side / 2 + 1
  loop {
    cell = Cell { column: 2 * rng.below(lanes), row: 2 * rng.below(lanes) }
    if board.at(cell) == :ground { return board.put(cell, :mirror(Tilt.all[rng.below(4)])) }
  }
}

// Moves one mirror at a time, and keeps each change that does no harm.
fn improve(edit board: Board, approaches: [Approach], edit rng: Rng) {
  var best = merit(board, approaches)
  for _ in 0..rounds {
    var trial = copy board
    if rng.choice(trial.mirrors()) is some(cell) { trial.put(cell, :ground) }
    add_mirror(edit trial, edit rng)
    score = merit(trial, approaches)
    if score >= best { (board, best) = (trial, score) }
  }
}

// The way back from the tower, as far as the cell for the sun, unless it ends sooner.
fn trail(board: Board, approach: Approach) -> List<Ray> {
  rays = follow(board, approach.face).path
  var ground = 0
  for i in 0..rays.size {
    if board.at(rays[i].cell) == :ground { ground += 1 }
    if ground > approach.room { return rays[..i + 1] }
  }

  rays
}

fn sun_for(rays: [Ray]) -> Ray {
  last = rays[rays.size - 1]
  Ray { cell: last.cell, heading: opposite(last.heading) }
}

fn visits(trails: [List<Ray>], cell: Cell) -> Int {
  trails.sum(rays => rays.count(ray => ray.cell == cell))
}

fn is_shared(trails: [List<Ray>], cell: Cell) -> Bool {
  trails.count(rays => rays.any(ray => ray.cell == cell)) > 1
}

// Counts the cells that the trails lack, and a few more for a sun that stands in a beam's way.
fn shortfall(board: Board, approaches: [Approach], trails: [List<Ray>]) -> Int {
  var total = 0
  for i, rays in trails {
    total += approaches[i].room + 1 - rays.count(ray => board.at(ray.cell) == :ground)
    if visits(trails, sun_for(rays).cell) > 1 { total += 3 }
  }

  total
}

// Once every word has room, what makes a field interesting is mirrors that are lit on both faces.
fn merit(board: Board, approaches: [Approach]) -> Int {
  trails = approaches.map(approach => trail(board, approach))
  var total = -8 * shortfall(board, approaches, trails)
  for rays in trails {
    mirrors = rays.filter(ray => board.has_mirror(ray.cell))
    shared = mirrors.count(ray => is_shared(trails, ray.cell))
    total += mirrors.size + 2 * min(shared, 3)
  }

  total
}
