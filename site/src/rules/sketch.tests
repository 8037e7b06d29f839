// Fields written as text, for tests. A sun is one of ^ > v <, the tower is #, a dot is ground, and
// a comma is scrub.
import ./field { Board, Field, Tile }
import ./grid { Cell, Heading, Ray }

const arrows = "^>v<"

pub fn at(column: Int, row: Int) -> Cell { Cell { column, row } }

// The suns are numbered in reading order.
pub fn sketched(sketch: Str, spares: Str = "SE") -> Field {
  rows = sketch.words().list()
  var board = Board.bare(rows.size), suns = List<Ray>()
  for cell in board.cells() {
    mark = rows[cell.row][cell.column]
    board.put(cell, tile_for(mark))
    if arrows.bytes.find(mark) is some(i) { suns.push(Ray { cell, heading: Heading.all[i] }) }
  }

  Field(board, suns, [spares[0], spares[1]])
}

// The rows of a field's sketch, in which a spare is a small letter.
pub fn sketch_of(field: Field) -> List<Text> {
  side = field.board.side
  List.filled_by(
    side,
    row => List.filled_by(side, column => mark_at(field, at(column, row))).utf8_lossy(),
  )
}

fn mark_at(field: Field, cell: Cell) -> u8 {
  if field.spare_at(cell) is some(spare) { return field.spares[spare].letter - 'A' + 'a' }
  if field.letter_at(cell) is some(letter) { return letter }
  if field.suns.first_where(sun => sun.cell == cell) is some(sun) {
    return arrows[Int(sun.heading)]
  }

  `.,#|-/\`.bytes.first_where(mark => field.board.at(cell) == tile_for(mark))
    else panic("every tile has a mark")
}

fn tile_for(mark: u8) -> Tile {
  match mark {
    '.' => :ground
    ',' => :scrub
    '#' => :tower
    '|' => :mirror(:upright)
    '-' => :mirror(:level)
    '/' => :mirror(:rising)
    '\\' => :mirror(:falling)
    '^' | '>' | 'v' | '<' => :sun
    else => :pane(mark)
  }
}
