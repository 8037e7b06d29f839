// The shortest way from a position to one of the field's words.
import ./book { Entry }
import ./field { Field, Move, Setting, SpareId }
import ./grid { Cell }
import ./ways { Way, filling_at, spot_of }

// `carries` are the spares' moves, in an order in which they can be made.
pub data Directions { beam: Int, turns: Setting, carries: List<Move> }

// They change as few pieces as possible, and a tie goes to the lowest beam.
pub fn directions_to(entry: Entry, field: Field) -> Directions {
  way = entry.ways.min_by(way => (changes(way, field), way.beam))
    else panic("a word is only in the book if there's a way to it")
  Directions { beam: way.beam, turns: turns_for(way, field), carries: carries_for(way, field) }
}

fn changes(way: Way, field: Field) -> Int {
  moved = [0, 1].count(spare => spot_for(way, field, spare) != field.spares[spare].cell)
  turns_for(way, field).size + moved
}

fn turns_for(way: Way, field: Field) -> Setting {
  field.board.mirrors().filter_map(cell => {
    tilt = try filling_at(way.steps, cell)?.tilt
    if field.board.tilt_at(cell) == tilt { none } else { (cell, tilt) }
  })
}

// Where the spare has to end up. One that the way doesn't use only moves if it's in the beam.
fn spot_for(way: Way, field: Field, spare: SpareId) -> Cell? {
  if spot_of(way.steps, spare) is some(spot) { return spot }
  cell = try field.spares[spare].cell
  if filling_at(way.steps, cell) is none { cell } else { none }
}

// If each spare stands on the other's spot, one has to come out first.
fn carries_for(way: Way, field: Field) -> List<Move> {
  (first, second) = (carry(way, field, 0), carry(way, field, 1))
  if first.all(move => field.allows(move)) { return first + second }
  if second.all(move => field.allows(move)) { return second + first }
  [Move.lift(1)] + first + second
}

// It's empty if the spare can stay as it is.
fn carry(way: Way, field: Field, spare: SpareId) -> List<Move> {
  spot = spot_for(way, field, spare)
  if spot == field.spares[spare].cell { return [] }
  if spot is some(cell) { [:place(spare, cell)] } else { [:lift(spare)] }
}
