// The shortest way from a position to one of the field's words.
import ./beam { trace }
import ./book { Entry, is_book, is_entry }
import ./field {
  Field, Move, Setting, SpareId, have_same_pieces, moves_add_up, played, played_out, swiveled,
  swivels,
}
import ./grid { Cell, Tilt }
import ./locks { Locks, just_the_locks_in_the_way_must_open }
import ./tower { delivers }
import ./ways { Way, filling_at, filling_in, is_set_for, is_way, spot_of, way_taken }

part proofs/directions

// `carries` are the spares' moves, in an order in which they can be made.
pub data Directions { beam: Int, turns: Setting, carries: List<Move> }

pub fn Directions.moves(self) -> List<Move> { @carries + swivels(@turns) }

// They change as few pieces as possible, and a tie goes to the lowest beam.
pub fn directions_to(entry: Entry, field: Field) -> Directions {
  claim any way in entry.ways {
    is_best(way, entry, field) and lead_along(way, field, result)
  }

  way = entry.ways.min_by(way => (changes(way, field), way.beam))
    else panic("a word is only in the book if there's a way to it")
  Directions { beam: way.beam, turns: turns_for(way, field), carries: carries_for(way, field) }
}

fn changes(way: Way, field: Field) -> Int {
  turns_for(way, field).size
    + Int(spot_for(way, field, 0) != field.spares[0].cell)
    + Int(spot_for(way, field, 1) != field.spares[1].cell)
}

fn turns_for(way: Way, field: Field) -> Setting {
  claim every cell: Cell {
    every tilt: Tilt {
      result.has((cell, tilt))
        == (field.board.has_mirror(cell)
          and filling_at(way.steps, cell)?.tilt == tilt
          and field.board.tilt_at(cell) != tilt)
    }
  }

  claim result.size == field.board.mirrors().count(cell => must_turn(way, field, cell))

  field.board.mirrors().filter_map(cell => {
    tilt = try filling_at(way.steps, cell)?.tilt
    if field.board.tilt_at(cell) == tilt { none } else { (cell, tilt) }
  })
}

// Where the spare has to end up. One that the way doesn't use only moves if it's in the beam.
fn spot_for(way: Way, field: Field, spare: SpareId) -> Cell? {
  if spot_of(way.steps, spare) is some(spot) { return spot }
  cell = try field.spares[spare].cell
  if filling_at(way.steps, cell) is none { cell } else { none }
}

fn carries_for(way: Way, field: Field) -> List<Move> {
  carries_to(field, spot_for(way, field, 0), spot_for(way, field, 1))
}

// If each spare stands on the other's spot, one has to come out first.
fn carries_to(field: Field, first_spot: Cell?, second_spot: Cell?) -> List<Move> {
  (first, second) = (carry(field, 0, first_spot), carry(field, 1, second_spot))
  if first.all(move => field.allows(move)) { return first + second }
  if second.all(move => field.allows(move)) { return second + first }
  [Move.lift(1)] + first + second
}

// It's empty if the spare can stay as it is.
fn carry(field: Field, spare: SpareId, spot: Cell?) -> List<Move> {
  if spot == field.spares[spare].cell { return [] }
  if spot is some(cell) { [:place(spare, cell)] } else { [:lift(spare)] }
}

spec fn must_turn(way: Way, field: Field, cell: Cell) -> Bool {
  filling_at(way.steps, cell)?.tilt is some(tilt) and field.board.tilt_at(cell) != tilt
}

spec fn lead_along(way: Way, field: Field, directions: Directions) -> Bool {
  directions.beam == way.beam
    and directions.turns == turns_for(way, field)
    and directions.carries == carries_for(way, field)
}

// The field once a player has done just what the directions say.
spec fn followed(field: Field, directions: Directions) -> Field {
  swiveled(played_out(field, directions.carries), directions.turns)
}

spec fn brings(field: Field, beam: Int, word: Str) -> Bool {
  0 <= beam < field.suns.size
    and delivers(trace(field, field.suns[beam]))
    and trace(field, field.suns[beam]).text() == word
}

spec fn is_best(way: Way, entry: Entry, field: Field) -> Bool {
  every other in entry.ways {
    (changes(way, field), way.beam) <= (changes(other, field), other.beam)
  }
}

spec fn pieces_apart(a: Field, b: Field) -> Int {
  a.board.mirrors().count(cell => a.board.tilt_at(cell) != b.board.tilt_at(cell))
    + Int(a.spares[0].cell != b.spares[0].cell)
    + Int(a.spares[1].cell != b.spares[1].cell)
}

// From any position, the directions bring the word to the tower. So none in the book is impossible.
pub proof fn the_directions_bring_the_word(
  start: Field,
  book: [Entry],
  entry: Entry,
  field: Field,
  directions: Directions,
) {
  require is_book(start, book) and book.has(entry) and have_same_pieces(field, start)
  require directions_to(entry, field) returns _
  require directions == directions_to(entry, field)
  claim brings(followed(field, directions), directions.beam, entry.word)

  prove every way in entry.ways {
    if lead_along(way, field, directions) {
      brings(followed(field, directions), way.beam, entry.word)
    }
  } by {
    an_entry_suits_every_position(start, entry, field, way)
    following_sets_the_field(way, field, directions)
    ways.a_way_suits_every_position(field, followed(field, directions), way)
    ways.a_way_delivers_its_word(followed(field, directions), way)
  }
}

// Whichever locks the player opens, the way is free just when they include those that the clue
// names. Making its moves in turn then brings the word.
pub proof fn unlocking_as_told_brings_the_word(
  start: Field,
  book: [Entry],
  entry: Entry,
  field: Field,
  directions: Directions,
  moves: [Move],
  locks: Locks,
  left: Locks,
) {
  require is_book(start, book) and book.has(entry) and have_same_pieces(field, start)
  require directions_to(entry, field) returns _
  require directions == directions_to(entry, field) and moves == directions.moves()
  require left.are_among(locks)
  claim left.let_through(field, moves)
    == every beam in locks.in_the_way(field, moves) { not left.has(beam) }
  claim brings(field.after(moves), directions.beam, entry.word)

  just_the_locks_in_the_way_must_open(locks, left, field, moves)
  the_directions_bring_the_word(start, book, entry, field, directions)
  moves_add_up(field, directions.carries, swivels(directions.turns))
}

// No other position that delivers the word is nearer, or as near and by a lower beam.
pub proof fn the_directions_are_the_shortest(
  start: Field,
  book: [Entry],
  entry: Entry,
  field: Field,
  directions: Directions,
  other: Field,
  beam: Int,
) {
  require is_book(start, book) and book.has(entry) and have_same_pieces(field, start)
  require directions_to(entry, field) returns _
  require directions == directions_to(entry, field)
  require have_same_pieces(other, start) and 0 <= beam < other.suns.size
  require trace(other, other.suns[beam]) returns _
  require brings(other, beam, entry.word)
  claim (pieces_apart(field, followed(field, directions)), directions.beam)
    <= (pieces_apart(field, other), beam)

  prove is_entry(start, entry)

  spec rival = way_taken(other, beam)
  ways.each_delivery_is_a_way(other, beam)
  ways.a_way_suits_every_position(other, start, rival)
  prove entry.ways.has(rival) and rival.beam == beam
  no_change_is_needless(rival, field, other)
  prove every way in entry.ways {
    if lead_along(way, field, directions) {
      pieces_apart(field, followed(field, directions)) <= changes(way, field)
    }
  } by {
    an_entry_suits_every_position(start, entry, field, way)
    nothing_else_changes(way, field, directions)
  }
}
