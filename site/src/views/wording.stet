// What the page calls the things in a field.
import ../refusal { Reason }
import ../rules/field { Field }
import ../rules/grid { Cell, Tilt }
import ../rules/tower { Reading }
import ../rules/words

// Squares are named as on a chessboard, but with A1 at the top left.
pub fn square_name(cell: Cell) -> Text { column_name(cell.column) + row_name(cell.row) }

pub fn column_name(column: Int) -> Text { "{Char(u8('A' + column))}" }
pub fn row_name(row: Int) -> Text { "{row + 1}" }

pub fn square_label(field: Field, cell: Cell) -> Text {
  "{square_name(cell)}: {contents(field, cell)}"
}

pub fn with_lock(label: Str, is_locked: Bool) -> Text {
  if is_locked { "{label}, locked" } else { label }
}

fn contents(field: Field, cell: Cell) -> Text {
  if field.spare_at(cell) is some(spare) { return "spare {Char(field.spares[spare].letter)}" }
  if field.suns.find_where(sun => sun.cell == cell) is some(i) {
    return "sun {i + 1}, shining {field.suns[i].heading.name}"
  }

  match field.board.at(cell) else panic("only the board's own cells are labeled") {
    :ground => "empty"
    :scrub => "scrub"
    :tower => "tower"
    :sun => "sun"
    :mirror(tilt) => "mirror, {bearing(tilt)}"
    :pane(letter) => "pane {Char(letter)}"
  }
}

pub table bearing(tilt: Tilt) -> Str {
  :upright => "south to north"
  :rising  => "southwest to northeast"
  :level   => "west to east"
  :falling => "northwest to southeast"
}

pub fn outcome(reading: Reading) -> Text {
  match reading.verdict {
    :accepted => "Lights {reading.windows} windows"
    :repeated => "Already delivered"
    :not_a_word if reading.beam.letters.size < words.shortest => "Too short for the tower"
    :not_a_word if reading.beam.letters.size > words.longest => "Too long for the tower"
    :not_a_word => "Not a word the tower knows"
    :escaped => "Leaves the field"
    :looped => "Loops forever"
  }
}

pub fn refusal_text(reason: Reason) -> Text {
  match reason {
    :locked(beam) => "Beam {beam + 1} is locked."
    :no_spot => "A spare pane needs an empty spot on a lane."
  }
}

// A player may find better words than those that the town was sized for.
pub fn tally(lit: Int, windows: Int) -> Text {
  surplus = if lit > windows { ", and light for {lit - windows} more" } else { "" }
  "{min(lit, windows)} of {windows} windows lit{surplus}"
}

pub fn word_count(found: Int, words: Int, with_help: Int) -> Text {
  help = if with_help > 0 { " ({with_help} with help)" } else { "" }
  "Words found: {found} of {words}{help}"
}
