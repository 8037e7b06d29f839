// What the page calls the things in a field.
import ../refusal { Reason }
import ../rules/directions { Directions }
import ../rules/field { Field, Move }
import ../rules/grid { Cell, Tilt }
import ../rules/hints { Bulb, hint_text, locks_against }
import ../rules/locks { Locks }
import ../rules/puzzle { Puzzle }
import ../rules/tower { Reading }
import ../rules/words

// Squares are named as on a chessboard, but with A1 at the top left.
pub fn square_name(cell: Cell) -> Text { column_name(cell.column) + row_name(cell.row) }

pub fn column_name(column: Int) -> Text { "{Char(u8('A' + column))}" }
pub fn row_name(row: Int) -> Text { "{row + 1}" }

pub fn square_label(field: Field, cell: Cell) -> Text {
  "{square_name(cell)}: {contents(field, cell)}"
}

pub fn with_lock(label: Str, is_locked: Bool) -> Text {
  if is_locked { "{label}, locked" } else { label }
}

fn contents(field: Field, cell: Cell) -> Text {
  if field.spare_at(cell) is some(spare) { return "spare {Char(field.spares[spare].letter)}" }
  if field.suns.find_where(sun => sun.cell == cell) is some(i) {
    return "sun {i + 1}, shining {field.suns[i].heading.name}"
  }

  match field.board.at(cell) else panic("only the board's own cells are labeled") {
    :ground => "empty"
    :scrub => "scrub"
    :tower => "tower"
    :sun => "sun"
    :mirror(tilt) => "mirror, {bearing(tilt)}"
    :pane(letter) => "pane {Char(letter)}"
  }
}

table bearing(tilt: Tilt) -> Str {
  :upright => "south to north"
  :rising  => "southwest to northeast"
  :level   => "west to east"
  :falling => "northwest to southeast"
}

pub fn outcome(reading: Reading) -> Text {
  match reading.verdict {
    :accepted => "Lights {reading.windows} windows"
    :repeated => "Already delivered"
    :not_a_word if reading.beam.letters.size < words.shortest => "Too short for the tower"
    :not_a_word if reading.beam.letters.size > words.longest => "Too long for the tower"
    :not_a_word => "Not a word the tower knows"
    :escaped => "Leaves the field"
    :looped => "Loops forever"
  }
}

pub fn refusal_text(reason: Reason) -> Text {
  match reason {
    :locked(beam) => "Beam {beam + 1} is locked."
    :no_spot => "A spare pane needs an empty spot on a lane."
  }
}

// A player may find better words than those that the town was sized for.
pub fn tally(lit: Int, windows: Int) -> Text {
  surplus = if lit > windows { ", and light for {lit - windows} more" } else { "" }
  "{min(lit, windows)} of {windows} windows lit{surplus}"
}

pub fn word_count(found: Int, words: Int, with_help: Int) -> Text {
  help = if with_help > 0 { " ({with_help} with help)" } else { "" }
  "Words found: {found} of {words}{help}"
}

pub fn hint(puzzle: Puzzle, beam: Int, bulb: Bulb, field: Field, locks: Locks) -> Text {
  shown = bulb.hint() else return "Press again to have a word spelled out."
  with_unlocking(
    hint_text(puzzle, beam, shown, field),
    locks_against(puzzle, beam, shown, field, locks),
  )
}

pub fn way(word: Str, directions: Directions, field: Field, locks: Locks) -> Text {
  var sentences: List<Text> = ["Beam {directions.beam + 1} can bring {word}."]
  mirrors = directions.turns.map(((cell, _)) => square_name(cell)).sorted()
  if not mirrors.is_empty() { sentences.push("Turn {mirrors.join(", ")} to the dashes.") }
  for i, move in directions.carries {
    sentences.push(errand(move, field.after(directions.carries[..i])))
  }

  with_unlocking(sentences.join(" "), locks.in_the_way(field, directions.moves()))
}

fn with_unlocking(advice: Str, beams: [Int]) -> Text {
  numbers = beams.map(beam => "{beam + 1}")
  last = numbers.last() else return advice
  if numbers.size == 1 { return "{advice} Unlock beam {last} first." }
  "{advice} Unlock beams {numbers[..numbers.size - 1].join(", ")} and {last} first."
}

// The two spares can have the same letter, so this says where each one is.
fn errand(move: Move, field: Field) -> Text {
  :place(spare, _) | :lift(spare) = move else panic("only spares are carried")
  letter = Char(field.spares[spare].letter)
  from = field.spares[spare].cell.map(cell => square_name(cell)) else "the tray"
  if move is :place(_, cell) {
    "Move the {letter} from {from} to {square_name(cell)}."
  } else {
    "The {letter} on {from} must come out."
  }
}

// What the dashes show, for someone who can't see them.
pub fn tilts(directions: Directions) -> Text {
  directions.turns
    .map(((cell, tilt)) => "{square_name(cell)} should run {bearing(tilt)}.")
    .sorted()
    .join(" ")
}
