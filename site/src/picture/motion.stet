// How far the picture has caught up with the field. Mirrors swing to their tilts, and a beam
// that's rerouted runs out along its new way.
import math { pi }

import ../rules/beam { Beam }
import ../rules/field { Board }
import ../rules/grid { Cell, Ray }
import ./pieces { angle_of }

const cells_per_second = 18.0
const swing_rate = 22.0

// `reach` is how many cells along the path the light has come.
pub data Front { path: List<Ray> = [], reach: F64 = 0.0 }

pub data Motion { angles: Map<Cell, F64> = Map(), fronts: List<Front> = [] }

pub fn Motion.advance(edit self, board: Board, beams: [Beam], seconds: F64) {
  for (cell, tilt) in board.setting() {
    @angles[cell] = swung(@angles.get(cell) else angle_of(tilt), angle_of(tilt), seconds)
  }

  while @fronts.size < beams.size { @fronts.push(Front {}) }
  for i, beam in beams { @fronts[i].advance(beam.path, seconds) }
}

// A mirror looks the same after half a turn, so it never has more than a quarter turn to go.
fn swung(angle: F64, target: F64, seconds: F64) -> F64 {
  gap = target - angle - pi * ((target - angle) / pi).round()
  target - gap * (-swing_rate * seconds).exp()
}

fn Front.advance(edit self, path: [Ray], seconds: F64) {
  if path != @path {
    var shared = 0
    while shared < path.size and @path.get(shared) == path[shared] { shared += 1 }
    @reach = min(@reach, F64(shared))
    @path = copy path
  }

  @reach = min(@reach + cells_per_second * seconds, F64(path.size))
}

pub fn Front.has_finished(self) -> Bool { @reach == F64(@path.size) }

// The rays that the light has come to so far.
pub fn Front.lit(self) -> [Ray] {
  @path[..(@reach + 1.0).floor().to_int_clamped(0, @path.size)]
}
