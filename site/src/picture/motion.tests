import ../rules/beam { shine }
import ../rules/sketch { at, sketched }

fn show(edit motion: Motion, sketch: Str, seconds: F64) {
  field = sketched(sketch)
  motion.advance(field.board, shine(field), seconds)
}

test "a rerouted beam starts again from the mirror that was turned" {
  var motion = Motion {}
  show(edit motion, `>.- ... ..#`, 5.0)
  show(edit motion, `>.\ ... ..#`, 0.0)
  expect motion.fronts[0].lit().map(ray => ray.cell) == [at(0, 0), at(1, 0), at(2, 0)]
  expect not motion.fronts[0].has_finished()
  show(edit motion, `>.\ ... ..#`, 1.0)
  expect motion.fronts[0].lit().size == 4 and motion.fronts[0].has_finished()
}

test "a mirror swings the short way round, from its last tilt to its first" {
  var motion = Motion {}
  show(edit motion, `>.\ ... ..#`, 0.0)
  show(edit motion, `>.| ... ..#`, 0.02)
  expect motion.angles.get(at(2, 0)) is some(angle) and -pi / 4.0 < angle < 0.0
}
