// A field to play, with the setting that it was built around. Whatever builds one only proposes
// it, and the check here decides.
import ./beam { shine }
import ./field { Field, Move, Setting }
import ./tower { Reading, windows_lit }
import ./words { is_word }

pub type Puzzle {
  pub readonly start: Field,
  pub readonly setting: Setting,
  pub readonly placements: List<Move>,
  pub readonly windows: Int,
}
  // Swiveling alone can make every beam deliver a different word.
  claim delivers_different_words(swiveled(@start, @setting))
  // Placing the spares then keeps that true, and lights exactly the whole town.
  claim delivers_different_words(swiveled(@start, @setting).after(@placements))
  claim @windows == windows_lit(readings(swiveled(@start, @setting).after(@placements)))
  claim @windows > windows_lit(readings(swiveled(@start, @setting)))
  // The town begins in the dark.
  claim windows_lit(readings(@start)) == 0

spec fn delivers_different_words(field: Field) -> Bool {
  beams = shine(field)
  beams.size >= 2 and every i in 0..beams.size {
    beams[i].fate == :arrived
      and is_word(beams[i].text())
      and every j in 0..i { beams[j].letters != beams[i].letters }
  }
}

pub fn readings(field: Field) -> List<Reading> { tower.read(shine(field)) }

pub fn swiveled(field: Field, setting: Setting) -> Field {
  field.after(setting.map(((cell, tilt)) => Move.swivel(cell, tilt)))
}

fn is_solved(field: Field) -> Bool {
  claim result == delivers_different_words(field)

  found = readings(field)
  found.size >= 2 and found.all(reading => reading.verdict == :accepted)
}

pub fn Puzzle.of(take start: Field, take setting: Setting, take placements: List<Move>) -> Puzzle? {
  solved = swiveled(start, setting)
  brightest = solved.after(placements)
  if not is_solved(solved) or not is_solved(brightest) { return none }
  windows = windows_lit(readings(brightest))
  if windows_lit(readings(start)) != 0 or windows_lit(readings(solved)) >= windows { return none }
  Puzzle { start, setting, placements, windows }
}

pub fn Puzzle.solved(self) -> Field {
  claim delivers_different_words(result)

  swiveled(@start, @setting)
}

pub fn Puzzle.brightest(self) -> Field {
  claim delivers_different_words(result) and windows_lit(readings(result)) == @windows

  @solved().after(@placements)
}
