import ./sketch { at, sketched }

// Beam 1 brings DOG. Beam 2 passes B2 edge on, crosses beam 1 at C2, and brings CAT. Beam 3 brings
// CAT too, and beam 4 leaves the field with SUN.
const crossing = `..v...| >-.CA\. ..D..T. ..\OG#. .....T. >.CA./. >SUN...`

fn locking(field: Field, beams: [Int]) -> Locks {
  var locks = Locks()
  for beam in beams { locks.lock(field, beam) }

  locks
}

fn locked(locks: Locks) -> List<Int> { [0, 1, 2, 3, 4].filter(beam => locks.has(beam)) }

test "a beam locks if it arrives with a word, even a repeated one" {
  field = sketched(crossing)
  expect locked(locking(field, [0, 1, 2, 3, 4])) == [0, 1, 2]
  expect locked(locking(field.after([:place(0, at(2, 1))]), [0, 1, 2, 3])) == [1, 2]
}

test "a locked beam rules out moves on its path, and no others" {
  field = sketched(crossing).after([:place(0, at(1, 5)), :place(1, at(0, 0))])
  locks = locking(field, [2, 1])
  expect locks.blocker(field, :swivel(at(1, 1), :rising)) == 1
  expect locks.blocker(field, :swivel(at(5, 5), :level)) == 2
  expect locks.blocker(field, :place(1, at(4, 5))) == 2
  expect locks.blocker(field, :lift(0)) == 2
  expect locks.blocker(field, :place(0, at(1, 0))) == 2

  expect locks.blocker(field, :swivel(at(2, 3), :level)) is none
  expect locks.blocker(field, :lift(1)) is none
  expect locks.blocker(field, :place(1, at(4, 6))) is none

  // There's a pane there already, so unlocking wouldn't help.
  expect locks.blocker(field, :place(1, at(3, 1))) is none
}

test "the lowest beam is named, whichever was locked first" {
  field = sketched(crossing)
  var locks = locking(field, each([0, 1], [1, 0]))
  expect locks.blocker(field, :place(0, at(2, 1))) == 0
  locks.unlock(0)
  expect locks.blocker(field, :place(0, at(2, 1))) == 1
  locks.unlock(1)
  expect locks.blocker(field, :place(0, at(2, 1))) is none
}

test "a lock opens when its beam's letters change, even to another word, and stays open" {
  field = sketched(crossing)
  var locks = locking(field, [0, 1, 2])
  locks.open_changed(field.after([:swivel(at(6, 0), :level), :place(0, at(1, 5))]))
  expect locked(locks) == [0, 1]
  locks.open_changed(field)
  expect locked(locks) == [0, 1]
}

test "a lock opens when its beam takes another path to the same word" {
  field = sketched(`>SUN-\ ...... ....// ....#. ...... ......`)
  var locks = locking(field, [0])
  expect locks.has(0)
  rerouted = field.after([:swivel(at(4, 0), :falling), :swivel(at(4, 2), :upright)])
  locks.open_changed(rerouted)
  expect not locks.has(0) and locking(rerouted, [0]).has(0)
}
