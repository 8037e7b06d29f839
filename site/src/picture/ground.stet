// The desert floor that a field stands on. The field is drawn in units of a hundredth of a cell.
import browser

import ../rules/field { Board }
import ../rules/grid { Cell }
import ./paint { Pen, Point, disc, line, scatter, slab, xy }

pub const cell_size = 100.0

// Beams that leave the field are seen crossing this.
pub const margin = 20.0

pub fn extent(board: Board) -> F64 { F64(board.side) * cell_size + 2.0 * margin }

pub fn center_of(cell: Cell) -> Point {
  xy(F64(cell.column) + 0.5, F64(cell.row) + 0.5) * cell_size + xy(margin, margin)
}

pub fn draw_ground(pen: Pen, board: Board) {
  size = extent(board)
  sand = pen.create_linear_gradient(0, 0, size * 0.3, size)
  sand.add_color_stop(0, "#3b2848")
  sand.add_color_stop(1, "#2a2040")
  pen.fill_style = sand
  pen.fill_rect(0, 0, size, size)

  inside = size - 2.0 * margin - 14.0
  slab(pen, xy(size, size) / 2.0, xy(inside, inside), 43.0, "#1d1730")
  for i, cell in board.cells() {
    if board.at(cell) == :scrub { draw_scrub(pen, center_of(cell), i) }
    if board.at(cell) == :ground { disc(pen, center_of(cell), 4.0, "#3d345c") }
  }
}

fn draw_scrub(pen: Pen, center: Point, index: Int) {
  slab(pen, center, xy(112.0, 112.0), 30.0, "#2e2240")
  for pebble in 0..6 {
    offset = xy(scatter(index, pebble) - 0.5, scatter(index, pebble + 6) - 0.5) * 88.0
    disc(pen, center + offset, 1.6, "#ffd9b01a")
  }

  foot = center + xy(scatter(index, 4) * 30.0 - 15.0, scatter(index, 5) * 16.0 + 10.0)
  slab(pen, foot + xy(6.0, 3.0), xy(46.0, 9.0), 4.5, "#00000024")
  match index / 2 % 3 {
    0 => draw_cactus(pen, foot)
    1 => draw_agave(pen, foot)
    else => draw_rocks(pen, foot)
  }
}

fn draw_cactus(pen: Pen, foot: Point) {
  green = "#42566a"
  line(pen, [foot, foot + xy(0.0, -38.0)], 10.0, green)
  line(pen, [foot + xy(0.0, -12.0), foot + xy(-13.0, -14.0), foot + xy(-13.0, -26.0)], 7.0, green)
  line(pen, [foot + xy(0.0, -19.0), foot + xy(13.0, -21.0), foot + xy(13.0, -32.0)], 7.0, green)
}

fn draw_agave(pen: Pen, foot: Point) {
  for leaf in -3..=3 {
    angle = F64(leaf) * 0.42
    tip = foot + xy(angle.sin() * 26.0, angle.cos() * -32.0)
    paint.polygon(pen, [foot + xy(-5.0, 2.0), tip, foot + xy(5.0, 2.0)], "#464f6c")
  }
}

fn draw_rocks(pen: Pen, foot: Point) {
  paint.polygon(
    pen,
    [xy(-20.0, 3.0), xy(-15.0, -14.0), xy(0.0, -20.0), xy(11.0, -9.0), xy(13.0, 3.0)].map(
      corner => foot + corner
    ),
    "#503a5c",
  )
  paint.polygon(
    pen,
    [xy(6.0, 5.0), xy(11.0, -5.0), xy(21.0, -4.0), xy(25.0, 5.0)].map(corner => foot + corner),
    "#5d4566",
  )
}
