// A field to play, with the setting that it was built around. Whatever builds one only proposes
// it, and the check here decides.
import ./beam { shine }
import ./field { Field, Move, Setting, have_same_pieces, swiveled }
import ./tower { Reading, all_deliver_different_words, windows_lit }

// `origin` is the start that the field's seed gives it, and saved moves count from there. Play
// begins there too, unless a word that the tower has learned since would light the town.
pub type Puzzle {
  pub readonly origin: Field,
  pub readonly start: Field,
  pub readonly setting: Setting,
  pub readonly placements: List<Move>,
  pub readonly windows: Int,
}
  // Only the mirrors' tilts can set the start apart from the origin.
  claim have_same_pieces(@start, @origin) and @origin.has_full_tray()
  // The spares start in the tray, and the placements do nothing but place them.
  claim @start.has_full_tray()
  claim every move in @placements { move is :place(_, _) }
  // Swiveling alone can make every beam deliver a different word.
  claim delivers_different_words(swiveled(@start, @setting))
  // Placing the spares then keeps that true, and lights exactly the whole town.
  claim delivers_different_words(swiveled(@start, @setting).after(@placements))
  claim @windows == windows_lit(readings(swiveled(@start, @setting).after(@placements)))
  claim @windows > windows_lit(readings(swiveled(@start, @setting)))
  // The town begins in the dark.
  claim windows_lit(readings(@start)) == 0

spec fn delivers_different_words(field: Field) -> Bool {
  beams = shine(field)
  beams.size >= 2 and all_deliver_different_words(beams)
}

pub fn readings(field: Field) -> List<Reading> { tower.read(shine(field)) }

fn is_solved(field: Field) -> Bool {
  claim result == delivers_different_words(field)

  found = readings(field)
  found.size >= 2 and found.all(reading => reading.verdict == :accepted)
}

// `turns` lead from the origin to the start.
pub fn Puzzle.of(
  take origin: Field,
  take setting: Setting,
  take placements: List<Move>,
  turns: Setting = [],
) -> Puzzle? {
  spec first = swiveled(old origin, turns)
  spec plain = swiveled(first, old setting)
  spec lengthened = plain.after(old placements)
  claim (result is not none)
    == ((old origin).has_full_tray()
      and (every move in old placements { move is :place(_, _) })
      and delivers_different_words(plain)
      and delivers_different_words(lengthened)
      and windows_lit(readings(lengthened)) > windows_lit(readings(plain))
      and windows_lit(readings(first)) == 0)

  claim if result is some(puzzle) {
    puzzle.origin == old origin
      and puzzle.start == first
      and (puzzle.start == old origin or not turns.is_empty())
      and puzzle.setting == old setting
      and puzzle.placements == old placements
  }

  if origin.spares.any(spare => spare.cell is not none) { return none }
  if placements.any(move => move is not :place(_, _)) { return none }
  start = swiveled(origin, turns)
  solved = swiveled(start, setting)
  brightest = solved.after(placements)
  if not is_solved(solved) or not is_solved(brightest) { return none }
  windows = windows_lit(readings(brightest))
  if windows_lit(readings(start)) != 0 or windows_lit(readings(solved)) >= windows { return none }
  Puzzle { origin, start, setting, placements, windows }
}

pub fn Puzzle.solved(self) -> Field {
  claim delivers_different_words(result)

  // It takes mirrors alone to get here from the start.
  claim have_same_pieces(result, @start) and result.has_full_tray()

  swiveled(@start, @setting)
}

pub fn Puzzle.brightest(self) -> Field {
  claim delivers_different_words(result) and windows_lit(readings(result)) == @windows

  // It takes spares alone to get here from the solved field.
  claim have_same_pieces(result, @start) and result.board == @solved().board

  @solved().after(@placements)
}
