// The beams that the player has locked, and the moves that they rule out.
import ./beam { Beam, trace }
import ./field { Field, Move }
import ./grid { Cell }
import ./words { is_word }

// Each locked beam is kept as it was when it was locked, under the index of its sun.
pub type Locks { beams: Map<Int, Beam> = Map() }

pub fn Locks.new() -> Locks { Locks {} }

pub fn Locks.has(self, index: Int) -> Bool { @beams.has(index) }

// It makes no difference that another beam has brought the same word.
pub fn can_lock(beam: Beam) -> Bool { beam.fate == :arrived and is_word(beam.text()) }

pub fn Locks.lock(edit self, field: Field, index: Int) {
  beam = shining(field, index) else return
  if can_lock(beam) { @beams[index] = beam }
}

pub fn Locks.unlock(edit self, index: Int) { _ = @beams.swap_remove(index) }

pub fn Locks.open_changed(edit self, field: Field) {
  @beams.retain((index, beam) => shining(field, index) == beam)
}

fn shining(field: Field, index: Int) -> Beam? { trace(field, try field.suns.get(index)) }

// The lowest locked beam that rules the move out. A move that can't be made anyway has none.
pub fn Locks.blocker(self, field: Field, move: Move) -> Int? {
  if not field.allows(move) { return none }
  @beams.keys().filter(index => disturbs(move, field, @beams[index])).min()
}

// The lowest locked beam that holds the mirror or the spare in this cell.
pub fn Locks.holder(self, field: Field, cell: Cell) -> Int? {
  if field.spare_at(cell) is some(spare) { return @blocker(field, :lift(spare)) }
  @blocker(field, :swivel(cell, (try field.board.tilt_at(cell)).turned(1)))
}

fn disturbs(move: Move, field: Field, beam: Beam) -> Bool {
  match move {
    :swivel(cell, _) => meets(beam, cell)
    :place(spare, cell) => meets(beam, field.spares[spare].cell) or meets(beam, cell)
    :lift(spare) => meets(beam, field.spares[spare].cell)
  }
}

fn meets(beam: Beam, cell: Cell?) -> Bool { beam.path.any(ray => ray.cell == cell) }
