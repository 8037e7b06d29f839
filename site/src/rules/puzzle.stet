// A field to play, with the setting that it was built around. Whatever builds one only proposes
// it, and the check here decides.
import ./beam { shine }
import ./field { Field, Move }
import ./grid { Cell }
import ./tower { Reading, windows_lit }
import ./words { is_word }

pub type Puzzle {
  pub readonly start: Field,
  pub readonly swivels: List<Cell>,
  pub readonly placements: List<Move>,
  pub readonly windows: Int,
}
  // Swiveling alone can make every beam deliver a different word.
  claim delivers_different_words(swiveled(@start, @swivels))
  // Placing the spares then keeps that true, and lights exactly the whole town.
  claim delivers_different_words(swiveled(@start, @swivels).after(@placements))
  claim @windows == windows_lit(readings(swiveled(@start, @swivels).after(@placements)))
  claim @windows > windows_lit(readings(swiveled(@start, @swivels)))
  // The town begins in the dark.
  claim windows_lit(readings(@start)) == 0

spec fn delivers_different_words(field: Field) -> Bool {
  beams = shine(field)
  beams.size >= 2 and every i in 0..beams.size {
    beams[i].fate == :arrived
      and is_word(beams[i].text())
      and every j in 0..i { beams[j].letters != beams[i].letters }
  }
}

pub fn readings(field: Field) -> List<Reading> { tower.read(shine(field)) }

pub fn swiveled(field: Field, mirrors: [Cell]) -> Field {
  field.after(mirrors.map(cell => Move.swivel(cell)))
}

fn is_solved(field: Field) -> Bool {
  claim result == delivers_different_words(field)

  found = readings(field)
  found.size >= 2 and found.all(reading => reading.verdict == :accepted)
}

pub fn Puzzle.of(
  take start: Field,
  take swivels: List<Cell>,
  take placements: List<Move>,
) -> Puzzle? {
  solved = swiveled(start, swivels)
  brightest = solved.after(placements)
  if not is_solved(solved) or not is_solved(brightest) { return none }
  windows = windows_lit(readings(brightest))
  if windows_lit(readings(start)) != 0 or windows_lit(readings(solved)) >= windows { return none }
  Puzzle { start, swivels, placements, windows }
}

pub fn Puzzle.solved(self) -> Field {
  claim delivers_different_words(result)

  swiveled(@start, @swivels)
}

pub fn Puzzle.brightest(self) -> Field {
  claim delivers_different_words(result) and windows_lit(readings(result)) == @windows

  @solved().after(@placements)
}
