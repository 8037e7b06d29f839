// A field as it stands, and the moves that a player can make on it.
import json { Json }

import ./grid { Cell, Ray, Tilt }

pub type Letter = u8 where 'A' <= it <= 'Z'

// Light would pass over scrub, but nothing can stand on it.
pub type Tile = ground | scrub | tower | sun | mirror(Tilt) | pane(Letter)

// With more cells than this along a side, they'd be too small for a finger on a phone.
pub const max_side = 9

pub type Side = Int where 1 <= it <= max_side
pub type SpareId = Int where 0 <= it <= 1

// A spare pane has no cell while it's in the tray.
pub data Spare { letter: Letter, cell: Cell? = none }

pub type Move =
  | swivel(cell: Cell, tilt: Tilt)
  | place(spare: SpareId, cell: Cell)
  | lift(spare: SpareId)

pub Move is Json

// The tilt of each mirror.
pub type Setting = List<(Cell, Tilt)>

// Everything that's built into a field.
pub data Board { side: Side, rows: List<List<Tile>> }
  where rows.size == side and every i in 0..side { rows[i].size == side }

pub fn Board.bare(side: Side) -> Board {
  Board { side, rows: List.filled(side, List.filled(side, Tile.ground)) }
}

pub fn Board.has(self, cell: Cell) -> Bool { 0 <= cell.column < @side and 0 <= cell.row < @side }

// Returns none for a cell that's off the board.
pub fn Board.at(self, cell: Cell) -> Tile? {
  if @has(cell) { @rows[cell.row][cell.column] } else { none }
}

proof fn boards_are_their_tiles(a: Board, b: Board) {
  require a.side == b.side and every cell: Cell { a.at(cell) == b.at(cell) }
  claim a == b

  prove every row in 0..a.side { a.rows[row] == b.rows[row] } by {
    prove every column in 0..a.side { a.rows[row][column] == b.rows[row][column] } by {
      spec cell = Cell { column, row }
      prove a.has(cell) and b.has(cell)
      prove a.at(cell) == a.rows[row][column] and b.at(cell) == b.rows[row][column]
      prove a.at(cell) == b.at(cell)
    }
  }
}

pub fn Board.put(edit self, cell: Cell, tile: Tile) {
  require @has(cell)
  claim @side == old @side and @at(cell) == tile
  claim every other: Cell { other == cell or @at(other) == (old self).at(other) }

  @rows[cell.row][cell.column] = tile
}

pub fn Board.cells(self) -> List<Cell> {
  claim every cell: Cell { result.has(cell) == @has(cell) }

  cells = List.filled_by(@side * @side, i => Cell { column: i % @side, row: i / @side })
  prove every cell: Cell {
    if @has(cell) { cells.get(cell.row * @side + cell.column) == cell }
  }

  cells
}

pub fn Board.has_mirror(self, cell: Cell) -> Bool { @at(cell) is some(:mirror(_)) }

pub fn Board.mirrors(self) -> List<Cell> { @cells().filter(cell => @has_mirror(cell)) }

pub fn Board.tilt_at(self, cell: Cell) -> Tilt? {
  if @at(cell) is some(:mirror(tilt)) { tilt } else { none }
}

pub fn Board.setting(self) -> Setting {
  claim every cell: Cell {
    every tilt: Tilt { result.has((cell, tilt)) == (@tilt_at(cell) == tilt) }
  }

  @cells().filter_map(cell => (cell, try @tilt_at(cell)))
}

// Each of the suns is where one beam starts.
pub type Field {
  pub readonly board: Board,
  pub readonly suns: List<Ray>,
  pub readonly spares: [Spare; 2],
}
  // A spare stands only on bare ground, and never on the other spare.
  claim every spare in 0..2 {
    if @spares[spare].cell is some(cell) { @board.at(cell) == :ground }
  }
  claim @spares[0].cell is none or @spares[0].cell != @spares[1].cell

pub fn Field.new(take board: Board, take suns: List<Ray>, spare_letters: [Letter; 2]) -> Field {
  spares = [Spare { letter: spare_letters[0] }, Spare { letter: spare_letters[1] }]
  Field { board, suns, spares }
}

pub fn Field.spare_at(self, cell: Cell) -> SpareId? {
  if @spares[0].cell == cell { 0 } else if @spares[1].cell == cell { 1 } else { none }
}

// The letter of the pane in this cell, whether it's built in or a spare.
pub fn Field.letter_at(self, cell: Cell) -> Letter? {
  claim if @board.at(cell) is some(:pane(letter)) { result == letter }
  claim every spare in 0..2 {
    if @spares[spare].cell == cell { result == @spares[spare].letter }
  }

  claim result is none
    or @board.at(cell) is some(:pane(_))
    or any spare in 0..2 { @spares[spare].cell == cell }

  if @spare_at(cell) is some(spare) { return @spares[spare].letter }
  if @board.at(cell) is some(:pane(letter)) { letter } else { none }
}

pub fn Field.letters_along(self, cells: [Cell]) -> Text {
  cells.filter_map(cell => "{Char(try @letter_at(cell))}").join("")
}

pub fn Field.allows(self, move: Move) -> Bool {
  claim if move is :swivel(cell, _) { result == (@board.tilt_at(cell) is not none) }
  claim if move is :place(spare, cell) {
    result
      == (@board.at(cell) == :ground
        and every other in 0..2 { other == spare or @spares[other].cell != cell })
  }

  claim if move is :lift(_) { result }

  match move {
    :swivel(cell, _) => @board.has_mirror(cell)
    :place(spare, cell) => @board.at(cell) == :ground and @spares[1 - spare].cell != cell
    :lift(_) => true
  }
}

// A move that isn't allowed changes nothing.
pub fn Field.play(edit self, move: Move) {
  claim if not (old self).allows(move) { identical(self, old self) }
  claim if move is :place(spare, cell) and (old self).allows(move) { @spares[spare].cell == cell }
  claim if move is :lift(spare) { @spares[spare].cell is none }

  // A spare stays where it is unless the move names it.
  claim every spare in 0..2 {
    (move is :place(moved, _) | :lift(moved) and moved == spare)
      or @spares[spare] == (old @spares)[spare]
  }

  // No move alters a letter or a sun, or anything on the board but the mirror that it swivels.
  claim @suns == old @suns
  claim every spare in 0..2 { @spares[spare].letter == (old @spares)[spare].letter }
  claim every cell: Cell {
    if move is :swivel(chosen, tilt) and chosen == cell and (old @board).has_mirror(cell) {
      @board.at(cell) == :mirror(tilt)
    } else {
      @board.at(cell) == (old @board).at(cell)
    }
  }

  if not @allows(move) { return }
  match move {
    :swivel(cell, tilt) => @board.put(cell, :mirror(tilt))
    :place(spare, cell) => @spares[spare].cell = cell
    :lift(spare) => @spares[spare].cell = none
  }
}

pub spec fn played(field: Field, move: Move) -> Field {
  var next = field
  next.play(move)
  next
}

pub spec fn played_out(field: Field, moves: [Move]) -> Field {
  first = moves.first() else return field
  played_out(played(field, first), moves[1..])
}

pub proof fn moves_add_up(field: Field, first: [Move], then: [Move]) {
  claim played_out(field, first + then) == played_out(played_out(field, first), then)

  if first.size > 0 { moves_add_up(played(field, first[0]), first[1..], then) }
}

// A spare that has just been lifted can always go straight back, and the field is then as it was.
pub proof fn a_lift_can_be_taken_back(field: Field, spare: SpareId, cell: Cell) {
  require field.spares[spare].cell == cell
  claim played(played(field, :lift(spare)), :place(spare, cell)) == field
}

// Says that the two differ at most in how their mirrors tilt and where their spares are.
pub spec fn have_same_pieces(a: Field, b: Field) -> Bool {
  a.board.side == b.board.side
    and a.suns == b.suns
    and (every spare in 0..2 { a.spares[spare].letter == b.spares[spare].letter })
    and every cell: Cell {
      a.board.at(cell) == b.board.at(cell)
        or (a.board.has_mirror(cell) and b.board.has_mirror(cell))
    }
}

pub spec fn Field.has_full_tray(self) -> Bool {
  @spares[0].cell is none and @spares[1].cell is none
}

spec fn agrees_with(move: Move, goal: Field) -> Bool {
  match move {
    :swivel(cell, tilt) => goal.board.tilt_at(cell) == tilt
    :place(spare, cell) => goal.spares[spare].cell == cell
    :lift(spare) => goal.spares[spare].cell is none
  }
}

pub fn Field.after(self, moves: [Move]) -> Field {
  claim result == played_out(self, moves) and have_same_pieces(result, self)
  claim if moves.all(move => move is :swivel(_, _)) { result.spares == @spares }
  claim if moves.all(move => move is not :swivel(_, _)) { result.board == @board }

  // A mirror ends at a tilt that a move gave it, unless no move names it.
  claim every cell: Cell {
    if result.board.tilt_at(cell) is some(tilt) and not moves.has(:swivel(cell, tilt)) {
      @board.tilt_at(cell) == tilt and every other: Tilt { not moves.has(:swivel(cell, other)) }
    }
  }

  // Spares that go straight from the tray to their spots in some field never block each other.
  claim every goal: Field {
    if @has_full_tray()
        and have_same_pieces(goal, self)
        and every move in moves { agrees_with(move, goal) } {
      every spare in 0..2 {
        result.spares[spare].cell
          == if goal.spares[spare].cell is some(cell) and moves.has(:place(spare, cell)) {
            some(cell)
          } else {
            none
          }
      }
    }
  }

  var field = self
  for move in moves { field.play(move) }

  field
}

pub fn swivels(setting: Setting) -> List<Move> {
  setting.map(((cell, tilt)) => Move.swivel(cell, tilt))
}

pub fn swiveled(field: Field, setting: Setting) -> Field {
  claim have_same_pieces(result, field) and result.spares == field.spares
  claim every cell: Cell {
    if result.board.tilt_at(cell) is some(tilt) and not setting.has((cell, tilt)) {
      field.board.tilt_at(cell) == tilt and every other: Tilt { not setting.has((cell, other)) }
    }
  }

  field.after(swivels(setting))
}

// The fewest moves that lead here from `start`, which is this field with its spares in the tray.
pub fn Field.moves_from(self, start: Field) -> List<Move> {
  claim if have_same_pieces(self, start) and start.has_full_tray() { start.after(result) == self }

  turned = @board.setting().filter(((cell, tilt)) => start.board.tilt_at(cell) != tilt)
  var moves = swivels(turned)
  for spare in 0..2 {
    invariant every move in moves { agrees_with(move, self) }
    invariant every done in 0..spare {
      if @spares[done].cell is some(cell) { moves.has(:place(done, cell)) }
    }

    if @spares[spare].cell is some(cell) { moves.push(:place(spare, cell)) }
  }

  prove if have_same_pieces(self, start) and start.has_full_tray() {
    start.after(moves) == self
  } by {
    prove every cell: Cell {
      if @board.tilt_at(cell) is some(tilt) and start.board.tilt_at(cell) != tilt {
        turned.has((cell, tilt)) and moves.has(:swivel(cell, tilt))
      }
    }

    prove every cell: Cell {
      start.after(moves).board.tilt_at(cell) == @board.tilt_at(cell)
    }

    boards_are_their_tiles(start.after(moves).board, @board)
  }

  moves
}
