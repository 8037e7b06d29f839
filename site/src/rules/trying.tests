// A slow model of the word hunt. It turns real mirrors and moves real spares, and asks the tower.
import ./beam { Beam, trace }
import ./field { Field, Move }
import ./grid { Cell, Tilt }
import ./words { is_word }

pub data Delivery { beam: Int, light: Beam, field: Field }

// The positions in which a beam delivers a word. What a beam doesn't meet is left as it is here,
// except that each spare is tried in the tray too.
pub fn deliveries(position: Field) -> List<Delivery> {
  bare = position.after([:lift(0), :lift(1)])
  var found = List<Delivery>()
  for beam, sun in position.suns {
    for turned in arrivals(bare, beam, []) {
      crossed = trace(turned, sun).path.map(ray => ray.cell)
      for first in placings(position, 0, crossed) {
        for second in placings(position, 1, crossed) {
          field = turned.after([first, second])
          light = trace(field, sun)
          if is_word(light.text()) { found.push(Delivery { beam, light, field }) }
        }
      }
    }
  }

  found
}

// Tries each tilt of the first mirror on the beam's path that hasn't been tried.
fn arrivals(field: Field, beam: Int, tried: List<Cell>) -> List<Field> {
  light = trace(field, field.suns[beam])
  cells = light.path.map(ray => ray.cell)
  next = cells.find_where(cell => field.board.has_mirror(cell) and not tried.has(cell))
  if field.letters_along(cells[..next else cells.size]).size > words.longest { return [] }
  mirror = cells[next else return if light.fate == :arrived { [field] } else { [] }]
  Tilt.all.flat_map(tilt => arrivals(field.after([:swivel(mirror, tilt)]), beam, tried + [mirror]))
}

fn placings(position: Field, spare: Int, crossed: [Cell]) -> List<Move> {
  var spots = Set.of(crossed.filter(cell => position.board.at(cell) == :ground))
  if position.spares[spare].cell is some(cell) { spots.add(cell) }
  spots.keys().map(cell => Move.place(spare, cell)) + [Move.lift(spare)]
}
