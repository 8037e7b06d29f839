import ./sketch { at, sketched }

fn small() -> Field { sketched(`>A\ .#/ ...`) }

test "a mirror swivels, and swivels back" {
  once = small().after([:swivel(at(2, 0), :rising)])
  expect once == sketched(`>A/ .#/ ...`)
  expect once.after([:swivel(at(2, 0), :falling)]) == small()
}

test "a spare can be placed, moved and lifted" {
  placed = small().after([:place(1, at(0, 1))])
  expect placed.letter_at(at(0, 1)) == 'E'
  moved = placed.after([:place(1, at(2, 2))])
  expect moved.letter_at(at(0, 1)) is none and moved.letter_at(at(2, 2)) == 'E'
  expect moved.after([:lift(1)]) == small()
}

test "a move leaves the other spare where it is" {
  (moved, other) = each((0, 1), (1, 0))
  both = small().after([:place(moved, at(0, 1)), :place(other, at(0, 2))])
  move = each(Move.lift(moved), Move.place(moved, at(2, 2)), Move.swivel(at(2, 0), :level))
  expect both.after([move]) != both and both.after([move]).spares[other].cell == at(0, 2)
}

test "a spare can't stand on a sun, a pane, a mirror, the tower, the other spare or outside" {
  field = small().after([:place(0, at(0, 2))])
  cell = each(at(0, 0), at(1, 0), at(2, 0), at(1, 1), at(0, 2), at(3, 0), at(-1, 2))
  expect field.after([:place(1, cell)]) == field
}

test "a spare can't stand on scrub" {
  expect not sketched(`>.. .,. ..#`).allows(:place(0, at(1, 1)))
}

test "any play can be retold as moves from the start" (steps: List<(u8, SpareId, u8, Tilt)>) {
  var field = small()
  for (kind, spare, position, tilt) in steps {
    cell = field.board.cells()[position % 9]
    field.play([Move.swivel(cell, tilt), :place(spare, cell), :lift(spare)][kind % 3])
  }

  expect small().after(field.moves_from(small())) == field
}
