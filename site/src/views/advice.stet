// Every sentence of a bulb's hint, and of a word's clue.
import ../rules/directions { Directions }
import ../rules/field { Field, Move }
import ../rules/hint_locks { locks_against }
import ../rules/hints { Bulb, Hint }
import ../rules/locks { Locks }
import ../rules/puzzle { Puzzle }
import ../rules/solution { longer_word, route, shorter_word, spares_on_route }
import ./wording { bearing, square_name }

pub fn hint(puzzle: Puzzle, beam: Int, bulb: Bulb, field: Field, locks: Locks) -> Text {
  shown = bulb.hint() else return "Press again to have a word spelled out."
  with_unlocking(
    hint_text(puzzle, beam, shown, field),
    locks_against(puzzle, beam, shown, field, locks),
  )
}

// This may spell out only the words that hints.words_named lists.
pub fn hint_text(puzzle: Puzzle, beam: Int, shown: Hint, field: Field) -> Text {
  (word, longer) = (shorter_word(puzzle, beam), longer_word(puzzle, beam))
  in_the_way =
    spares_on_route(puzzle, beam, field).map(spare => "{Char(field.spares[spare].letter)}")
  dashes = "Dashes mark the mirrors to turn."
  match shown {
    :first_letter => "Try {word.size} letters, starting with {word[..1]}."
    :word if in_the_way.is_empty() => "Try {word}. {dashes}"
    :word if field.letters_along(route(puzzle, beam)) == longer =>
      "Try {word}. {dashes} Your spare then makes it longer."
    :word => "Try {word}. {dashes} Then take the spare {in_the_way.join(" and ")} out of the beam."
    :spare if longer == word => "{word} needs no spare."
    :spare => "A spare turns {word} into {longer}."
  }
}

// A word's three clues are its first letter, the word, and the way.
pub fn first_letter(word: Str) -> Text {
  "It has {word.size} letters, and starts with {word[..1]}."
}

pub fn whole_word(word: Str) -> Text { "The word is {word}." }

pub fn way(word: Str, directions: Directions, field: Field, locks: Locks) -> Text {
  var sentences: List<Text> = ["Beam {directions.beam + 1} can bring {word}."]
  mirrors = directions.turns.map(((cell, _)) => square_name(cell)).sorted()
  if not mirrors.is_empty() { sentences.push("Turn {mirrors.join(", ")} to the dashes.") }
  for i, move in directions.carries {
    sentences.push(carry_text(move, field.after(directions.carries[..i])))
  }

  with_unlocking(sentences.join(" "), locks.in_the_way(field, directions.moves()))
}

// The two spares can have the same letter, so this says where each one is.
fn carry_text(move: Move, field: Field) -> Text {
  :place(spare, _) | :lift(spare) = move else panic("only spares are carried")
  letter = Char(field.spares[spare].letter)
  from = field.spares[spare].cell.map(cell => square_name(cell)) else "the tray"
  if move is :place(_, cell) {
    "Move the {letter} from {from} to {square_name(cell)}."
  } else {
    "The {letter} on {from} must come out."
  }
}

// What the dashes show, for someone who can't see them.
pub fn tilts(directions: Directions) -> Text {
  directions.turns
    .map(((cell, tilt)) => "{square_name(cell)} should run {bearing(tilt)}.")
    .sorted()
    .join(" ")
}

fn with_unlocking(advice: Str, beams: [Int]) -> Text {
  numbers = beams.map(beam => "{beam + 1}")
  last = numbers.last() else return advice
  if numbers.size == 1 { return "{advice} Unlock beam {last} first." }
  "{advice} Unlock beams {numbers[..numbers.size - 1].join(", ")} and {last} first."
}
