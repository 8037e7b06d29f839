// The beams that the player has locked, and the moves that they rule out.
import ./beam { Beam, a_beam_depends_only_on_what_it_meets, trace }
import ./field { Field, Move, played }
import ./grid { Cell }
import ./tower { delivers }
import ./words { is_word }

// Each locked beam is kept as it was when it was locked, under the index of its sun.
pub type Locks { beams: Map<Int, Beam> = Map() }
  claim every _, beam in @beams { delivers(beam) }

// Says that each locked beam is still just as the field shines it.
spec fn Locks.hold_in(self, field: Field) -> Bool {
  every index, beam in @beams { shines(field, index, beam) }
}

spec fn shines(field: Field, index: Int, beam: Beam) -> Bool {
  0 <= index < field.suns.size and trace(field, field.suns[index]) == beam
}

pub fn Locks.new() -> Locks { Locks {} }

pub fn Locks.has(self, index: Int) -> Bool { @beams.has(index) }

// It makes no difference that another beam has brought the same word.
pub fn can_lock(beam: Beam) -> Bool {
  claim result == delivers(beam)

  beam.fate == :arrived and is_word(beam.text())
}

pub fn Locks.lock(edit self, field: Field, index: Int) {
  spec has_word = 0 <= index < field.suns.size and delivers(trace(field, field.suns[index]))
  claim if has_word {
    @beams.get(index) == trace(field, field.suns[index])
  } else {
    identical(self, old self)
  }

  claim every other: Int {
    other == index or @beams.get(other) == (old @beams).get(other)
  }

  claim if (old self).hold_in(field) { @hold_in(field) }

  beam = shining(field, index) else return
  if can_lock(beam) { @beams[index] = beam }
}

pub fn Locks.unlock(edit self, index: Int) {
  claim not @has(index)
  claim every other: Int {
    other == index or @beams.get(other) == (old @beams).get(other)
  }

  _ = @beams.swap_remove(index)
}

pub fn Locks.open_changed(edit self, field: Field) {
  claim every index, beam in old @beams { @has(index) == shines(field, index, beam) }
  claim every index, beam in @beams { (old @beams).get(index) == beam }
  claim @hold_in(field)

  @beams.retain((index, beam) => shining(field, index) == beam)
}

fn shining(field: Field, index: Int) -> Beam? { trace(field, try field.suns.get(index)) }

// The lowest locked beam that rules the move out. A move that can't be made anyway has none.
pub fn Locks.blocker(self, field: Field, move: Move) -> Int? {
  claim if result is some(index) {
    @beams.get(index) is some(beam) and rules_out(beam, field, move)
  }

  claim every index, beam in @beams {
    if rules_out(beam, field, move) { result is some(lowest) and lowest <= index }
  }

  if not field.allows(move) { return none }
  @beams.keys().filter(index => disturbs(move, field, @beams[index])).min()
}

// The locked beams that rule out any of these moves when its turn comes, lowest first.
pub fn Locks.in_the_way(self, field: Field, moves: [Move]) -> List<Int> {
  claim every index: Int {
    result.has(index)
      == (@beams.get(index) is some(beam)
        and any i in 0..moves.size { rules_out(beam, field.after(moves[..i]), moves[i]) })
  }

  claim every i in 1..result.size { result[i - 1] < result[i] }

  @beams.keys().filter(index => stops_any(@beams[index], field, moves)).sorted()
}

fn stops_any(beam: Beam, field: Field, moves: [Move]) -> Bool {
  for i, move in moves {
    position = field.after(moves[..i])
    if position.allows(move) and disturbs(move, position, beam) { return true }
  }

  false
}

// A locked beam's mirrors won't turn, its spares won't move, and no spare can be put in its path.
spec fn rules_out(beam: Beam, field: Field, move: Move) -> Bool {
  field.allows(move) and any ray in beam.path {
    (move is :swivel(cell, _) | :place(_, cell) and cell == ray.cell)
      or (move is :lift(spare) | :place(spare, _) and field.spares[spare].cell == ray.cell)
  }
}

// No move that the locks let through changes a locked beam's path or letters.
pub proof fn a_locked_beam_cannot_be_spoiled(locks: Locks, field: Field, move: Move, index: Int) {
  require locks.hold_in(field) and locks.has(index) and locks.blocker(field, move) is none

  spec sun = field.suns[index]
  spec next = played(field, move)
  claim trace(next, sun) == trace(field, sun)

  a_beam_depends_only_on_what_it_meets(field, next, sun)
}

// Says that no lock refuses any of the moves when its turn comes.
pub spec fn Locks.let_through(self, field: Field, moves: [Move]) -> Bool {
  every i in 0..moves.size { @blocker(field.after(moves[..i]), moves[i]) is none }
}

// Says that these are what's left of the others once some have been opened.
pub spec fn Locks.are_among(self, others: Locks) -> Bool {
  every index, beam in @beams { others.beams.get(index) == beam }
}

// Opening the locks in the way is enough, and no one of them can stay shut.
pub proof fn just_the_locks_in_the_way_must_open(
  locks: Locks,
  left: Locks,
  field: Field,
  moves: [Move],
) {
  require left.are_among(locks)
  claim left.let_through(field, moves)
    == every index in locks.in_the_way(field, moves) { not left.has(index) }
}

// The lowest locked beam that holds the mirror or the spare in this cell.
pub fn Locks.holder(self, field: Field, cell: Cell) -> Int? {
  spec is_piece = field.board.has_mirror(cell) or field.spare_at(cell) is not none
  claim (result is not none)
    == (is_piece and any _, beam in @beams { beam.path.any(ray => ray.cell == cell) })

  if field.spare_at(cell) is some(spare) { return @blocker(field, :lift(spare)) }
  @blocker(field, :swivel(cell, (try field.board.tilt_at(cell)).turned(1)))
}

fn disturbs(move: Move, field: Field, beam: Beam) -> Bool {
  match move {
    :swivel(cell, _) => meets(beam, cell)
    :place(spare, cell) => meets(beam, field.spares[spare].cell) or meets(beam, cell)
    :lift(spare) => meets(beam, field.spares[spare].cell)
  }
}

fn meets(beam: Beam, cell: Cell?) -> Bool { beam.path.any(ray => ray.cell == cell) }
