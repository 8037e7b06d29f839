// The beams that the player has locked, and the moves that they rule out. As elsewhere, `beam` is a
// beam's number from 0, and `light` is what that beam does.
import ./beam { Beam, a_beam_depends_only_on_what_it_meets, trace }
import ./field { Field, Move, played }
import ./grid { Cell }
import ./tower { delivers }
import ./words { is_word }

// Each locked beam is kept as it was when it was locked, under its number.
pub type Locks { beams: Map<Int, Beam> = Map() }
  claim every _, light in @beams { delivers(light) }

// Says that each locked beam is still just as the field shines it.
spec fn Locks.hold_in(self, field: Field) -> Bool {
  every beam, light in @beams { shines(field, beam, light) }
}

spec fn shines(field: Field, beam: Int, light: Beam) -> Bool {
  0 <= beam < field.suns.size and trace(field, field.suns[beam]) == light
}

pub fn Locks.new() -> Locks { Locks {} }

pub fn Locks.has(self, beam: Int) -> Bool { @beams.has(beam) }

// It makes no difference that another beam has brought the same word.
pub fn can_lock(light: Beam) -> Bool {
  claim result == delivers(light)

  light.fate == :arrived and is_word(light.text())
}

pub fn Locks.lock(edit self, field: Field, beam: Int) {
  spec has_word = 0 <= beam < field.suns.size and delivers(trace(field, field.suns[beam]))
  claim if has_word {
    @beams.get(beam) == trace(field, field.suns[beam])
  } else {
    identical(self, old self)
  }

  claim every other: Int {
    other == beam or @beams.get(other) == (old @beams).get(other)
  }

  claim if (old self).hold_in(field) { @hold_in(field) }

  light = shining(field, beam) else return
  if can_lock(light) { @beams[beam] = light }
}

pub fn Locks.unlock(edit self, beam: Int) {
  claim not @has(beam)
  claim every other: Int {
    other == beam or @beams.get(other) == (old @beams).get(other)
  }

  _ = @beams.swap_remove(beam)
}

pub fn Locks.open_changed(edit self, field: Field) {
  claim every beam, light in old @beams { @has(beam) == shines(field, beam, light) }
  claim every beam, light in @beams { (old @beams).get(beam) == light }
  claim @hold_in(field)

  @beams.retain((beam, light) => shining(field, beam) == light)
}

fn shining(field: Field, beam: Int) -> Beam? { trace(field, try field.suns.get(beam)) }

// The lowest locked beam that rules the move out. A move that can't be made anyway has none.
pub fn Locks.blocker(self, field: Field, move: Move) -> Int? {
  claim if result is some(beam) {
    @beams.get(beam) is some(light) and rules_out(light, field, move)
  }

  claim every beam, light in @beams {
    if rules_out(light, field, move) { result is some(lowest) and lowest <= beam }
  }

  if not field.allows(move) { return none }
  @beams.keys().filter(beam => disturbs(move, field, @beams[beam])).min()
}

// The locked beams that rule out any of these moves when its turn comes, lowest first.
pub fn Locks.in_the_way(self, field: Field, moves: [Move]) -> List<Int> {
  claim every beam: Int {
    result.has(beam)
      == (@beams.get(beam) is some(light)
        and any i in 0..moves.size { rules_out(light, field.after(moves[..i]), moves[i]) })
  }

  claim every i in 1..result.size { result[i - 1] < result[i] }

  @beams.keys().filter(beam => stops_any(@beams[beam], field, moves)).sorted()
}

fn stops_any(light: Beam, field: Field, moves: [Move]) -> Bool {
  for i, move in moves {
    position = field.after(moves[..i])
    if position.allows(move) and disturbs(move, position, light) { return true }
  }

  false
}

// A locked beam's mirrors won't turn, its spares won't move, and no spare can be put in its path.
spec fn rules_out(light: Beam, field: Field, move: Move) -> Bool {
  field.allows(move) and any ray in light.path {
    (move is :swivel(cell, _) | :place(_, cell) and cell == ray.cell)
      or (move is :lift(spare) | :place(spare, _) and field.spares[spare].cell == ray.cell)
  }
}

// No move that the locks let through changes a locked beam's path or letters.
pub proof fn a_locked_beam_cannot_be_spoiled(locks: Locks, field: Field, move: Move, beam: Int) {
  require locks.hold_in(field) and locks.has(beam) and locks.blocker(field, move) is none

  spec sun = field.suns[beam]
  spec next = played(field, move)
  claim trace(next, sun) == trace(field, sun)

  a_beam_depends_only_on_what_it_meets(field, next, sun)
}

// Says that no lock refuses any of the moves when its turn comes.
pub spec fn Locks.let_through(self, field: Field, moves: [Move]) -> Bool {
  every i in 0..moves.size { @blocker(field.after(moves[..i]), moves[i]) is none }
}

// Says that these are what's left of the others once some have been opened.
pub spec fn Locks.are_among(self, others: Locks) -> Bool {
  every beam, light in @beams { others.beams.get(beam) == light }
}

// Opening the locks in the way is enough, and no one of them can stay shut.
pub proof fn just_the_locks_in_the_way_must_open(
  locks: Locks,
  left: Locks,
  field: Field,
  moves: [Move],
) {
  require left.are_among(locks)
  claim left.let_through(field, moves)
    == every beam in locks.in_the_way(field, moves) { not left.has(beam) }
}

// The lowest locked beam that holds the mirror or the spare in this cell.
pub fn Locks.holder(self, field: Field, cell: Cell) -> Int? {
  spec is_piece = field.board.has_mirror(cell) or field.spare_at(cell) is not none
  claim (result is not none)
    == (is_piece and any _, light in @beams { light.path.any(ray => ray.cell == cell) })

  if field.spare_at(cell) is some(spare) { return @blocker(field, :lift(spare)) }
  @blocker(field, :swivel(cell, (try field.board.tilt_at(cell)).turned(1)))
}

fn disturbs(move: Move, field: Field, light: Beam) -> Bool {
  match move {
    :swivel(cell, _) => meets(light, cell)
    :place(spare, cell) => meets(light, field.spares[spare].cell) or meets(light, cell)
    :lift(spare) => meets(light, field.spares[spare].cell)
  }
}

fn meets(light: Beam, cell: Cell?) -> Bool { light.path.any(ray => ray.cell == cell) }
