// Draws a whole field, from the ground up.
import browser

import ../rules/beam { Beam }
import ../rules/field { Field, Move, Spare }
import ../rules/grid { Cell, Tilt }
import ../rules/tower { Reading }
import ./ground { center_of, draw_ground, extent }
import ./light
import ./motion { Motion }
import ./paint { Pen, Tint }
import ./pieces
import ./track { Track }

// A hint's mark shows the tilt that a mirror should have.
pub data Mark { cell: Cell, tilt: Tilt, tint: Tint }

// A clue's carry is a move that a spare should make.
pub data Carry { move: Move, tint: Tint }

// `power` is the share of the town that's lit.
pub data Scene {
  field: Field,
  readings: List<Reading>,
  marks: List<Mark>,
  carries: List<Carry>,
  power: F64,
}

pub fn Scene.beams(self) -> List<Beam> { @readings.map(reading => reading.beam) }

// The motion has to have been advanced with this scene. Without a clock, nothing travels.
pub fn Scene.draw(self, pen: Pen, motion: Motion, clock: F64?) {
  board = @field.board
  paint.start_frame(pen)
  scale = F64(pen.canvas.width) / extent(board)
  pen.scale(scale, scale)
  draw_ground(pen, board)
  for cell in board.mirrors() { pieces.draw_turntable(pen, center_of(cell)) }

  beams = @beams()
  tracks = List.filled_by(beams.size, i => Track.of(beams, i))
  for i, track in tracks {
    light.draw_beam(pen, track, motion.fronts[i].reach, Tint.all[i], @is_delivering(i, motion))
    if clock is some(now) { light.draw_sparks(pen, track, motion.fronts[i].reach, now) }
  }

  for i, sun in @field.suns {
    pieces.draw_sun(pen, center_of(sun.cell), sun.heading, Tint.all[i])
  }

  for cell in board.cells() { @draw_piece(pen, cell, motion) }
  for mark in @marks {
    pieces.draw_mark(pen, center_of(mark.cell), mark.tilt, mark.tint)
  }

  for carry in @carries { @draw_carry(pen, carry) }

  for i, track in tracks {
    if clock is some(now) and @is_delivering(i, motion) {
      light.draw_banner(pen, track, @field, beams[i].path, Tint.all[i], now)
    }
  }
}

fn Scene.is_delivering(self, beam: Int, motion: Motion) -> Bool {
  @readings[beam].verdict == :accepted and motion.fronts[beam].has_finished()
}

fn Scene.draw_piece(self, pen: Pen, cell: Cell, motion: Motion) {
  center = center_of(cell)
  if @field.letter_at(cell) is some(letter) {
    pieces.draw_pane(pen, center, letter, tint_at(cell, motion), @field.spare_at(cell) is not none)
  } else if motion.angles.get(cell) is some(angle) {
    pieces.draw_mirror(pen, center, angle)
  } else if @field.board.at(cell) == :tower {
    pieces.draw_tower(pen, center, @power)
  }
}

// The spare is crossed out where it stands, and its letter is outlined where it should go.
fn Scene.draw_carry(self, pen: Pen, carry: Carry) {
  :place(spare, _) | :lift(spare) = carry.move else panic("only spares are carried")
  Spare { letter, cell } = @field.spares[spare]
  if cell is some(from) { pieces.draw_cross(pen, center_of(from), carry.tint) }
  if carry.move is :place(_, to) {
    pieces.draw_spot(pen, center_of(to), letter, carry.tint, @field.spare_at(to) is not none)
  }
}

fn tint_at(cell: Cell, motion: Motion) -> Tint? {
  Tint.all[try motion.fronts.find_where(front => front.lit().any(ray => ray.cell == cell))]
}
