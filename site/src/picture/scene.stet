// Draws a whole field, from the ground up.
import browser

import ../rules/field { Field }
import ../rules/grid { Cell }
import ../rules/tower { Reading }
import ./ground { center_of, draw_ground, extent }
import ./paint { Pen, Tint, color, line }
import ./pieces
import ./track { Track }

// `power` is the share of the town that's lit.
pub data Scene { field: Field, readings: List<Reading>, power: F64 }

pub fn Scene.draw(self, pen: Pen) {
  board = @field.board
  paint.start_frame(pen)
  scale = F64(pen.canvas.width) / extent(board)
  pen.scale(scale, scale)
  draw_ground(pen, board)
  for cell in board.mirrors() { pieces.draw_turntable(pen, center_of(cell)) }

  beams = @readings.map(reading => reading.beam)
  for i in 0..beams.size {
    line(pen, Track.of(beams, i).points, 6.0, color(Tint.all[i].rgb))
  }

  for i, sun in @field.suns {
    pieces.draw_sun(pen, center_of(sun.cell), sun.heading, Tint.all[i])
  }

  for cell in board.cells() { @draw_piece(pen, cell) }
}

fn Scene.draw_piece(self, pen: Pen, cell: Cell) {
  center = center_of(cell)
  if @field.letter_at(cell) is some(letter) {
    pieces.draw_pane(pen, center, letter, @tint_at(cell), @field.spare_at(cell) is not none)
  } else if @field.board.tilt_at(cell) is some(tilt) {
    pieces.draw_mirror(pen, center, pieces.angle_of(tilt))
  } else if @field.board.at(cell) == :tower {
    pieces.draw_tower(pen, center, @power)
  }
}

fn Scene.tint_at(self, cell: Cell) -> Tint? {
  Tint.all[try @readings.find_where(reading => reading.beam.path.any(ray => ray.cell == cell))]
}
