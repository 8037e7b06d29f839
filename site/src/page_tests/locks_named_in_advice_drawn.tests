// Obeys the clues and hints from drawn positions with drawn locks, against a plain model.
import random { Rng }

import ../places { Place }
import ../rules/beam { shine }
import ../rules/book { Entry, book_of }
import ../rules/directions { directions_to }
import ../rules/field { Field, Move, Setting, swiveled }
import ../rules/grid { Cell }
import ../rules/hints { Hint }
import ../rules/locks { Locks }
import ../rules/puzzle { Puzzle, readings }
import ../rules/solution { mirrors_to_turn }
import ../rules/tower { accepted_words }
import ../views/advice

data Position { field: Field, locks: Locks }

fn way_shown(entry: Entry, now: Position) -> Text {
  advice.way(entry.word, directions_to(entry, now.field), now.field, now.locks)
}

fn hint_shown(puzzle: Puzzle, beam: Int, hint: Hint, now: Position) -> Text {
  advice.hint(puzzle, beam, :showing(hint), now.field, now.locks)
}

fn spots_on(beam: Int, field: Field) -> List<Cell> {
  shine(field)[beam].path.map(ray => ray.cell).filter(cell => field.board.at(cell) == :ground)
}

// It goes from the solution by way of some of the book's words, so that there are beams to lock.
fn drawn_with_locks(puzzle: Puzzle, book: [Entry], edit rng: Rng) -> Position {
  var field = puzzle.solved()
  for spare in 0..2 {
    spot = rng.choice(spots_on(rng.below(field.suns.size), field)) else continue
    if rng.below(2) == 0 { field.play(:place(spare, spot)) }
  }

  for entry in rng.sample(book, rng.below(3)) {
    field = field.after(directions_to(entry, field).moves())
  }

  var locks = Locks()
  for beam in 0..field.suns.size {
    if rng.below(4) > 0 { locks.lock(field, beam) }
  }

  Position { field, locks }
}

// A player turns a mirror a click at a time, and picks a spare up before putting it down.
fn by_hand(field: Field, turns: Setting, carries: [Move]) -> List<Move> {
  var moves = List<Move>()
  for (cell, wanted) in turns {
    var tilt = field.board.tilt_at(cell) else panic("only mirrors turn")
    while tilt != wanted {
      tilt = tilt.turned(1)
      moves.push(:swivel(cell, tilt))
    }
  }

  for move in carries {
    if move is :place(spare, _) { moves.push(:lift(spare)) }
    moves.push(move)
  }

  moves
}

// The model knows nothing of paths. It makes the moves, and sees which locked beams change.
fn spoiled(now: Position, moves: [Move]) -> List<Int> {
  before = shine(now.field)
  after = List.filled_by(moves.size, i => shine(now.field.after(moves[..i + 1])))
  [0, 1, 2, 3].filter(beam => now.locks.has(beam) and after.any(it => it[beam] != before[beam]))
}

fn locks_named(text: Str) -> List<Int> {
  ending = text.cut_text(" Unlock beam").1 else return []
  [0, 1, 2, 3].filter(beam => ending.contains("{beam + 1}"))
}

// Opens the locks that the text names, and makes each move that the others let through.
fn obeyed(text: Str, now: Position, moves: [Move]) -> Field {
  var locks = copy now.locks, field = copy now.field
  for beam in locks_named(text) { locks.unlock(beam) }

  for move in moves {
    if locks.blocker(field, move) is none { field.play(move) }
  }

  field
}

test "doing just what the third clue says brings its word, and opens no lock needlessly" {
  set_time_limit(120s)
  puzzle = Place.stop(each(1..=20)).puzzle()
  book = book_of(puzzle.start)
  var rng = random.new(1), obstructed = 0
  for _ in 0..20 {
    now = drawn_with_locks(puzzle, book, edit rng)
    for entry in book {
      (text, way) = (way_shown(entry, now), directions_to(entry, now.field))
      moves = by_hand(now.field, way.turns, way.carries)
      expect accepted_words(readings(obeyed(text, now, moves))).has(entry.word)
      expect locks_named(text) == spoiled(now, moves)
      obstructed += Int(text.ends_with(" first."))
    }
  }

  expect obstructed >= 10
}

test "the second hint names just the locks that obeying it would open, and the first names none" {
  set_time_limit(120s)
  puzzle = Place.stop(each(1..=20)).puzzle()
  book = book_of(puzzle.start)
  var rng = random.new(2)
  for _ in 0..30 {
    now = drawn_with_locks(puzzle, book, edit rng)
    for beam in 0..now.field.suns.size {
      expect locks_named(hint_shown(puzzle, beam, :first_letter, now)) == []
      text = hint_shown(puzzle, beam, :word, now)
      lifts = spots_on(beam, puzzle.solved())
        .filter_map(cell => Move.lift(try now.field.spare_at(cell)))
        .filter(_ => text.contains("out of the beam"))
      moves = by_hand(now.field, mirrors_to_turn(puzzle, beam, now.field), lifts)
      expect locks_named(text) == spoiled(now, moves)
    }
  }
}

// Each spare is left alone, or taken up and perhaps put on one of the spots.
fn ways_to_carry(spots: [Cell]) -> List<List<Move>> {
  var ways: List<List<Move>> = [[]]
  for spare in 0..2 {
    lifted = ways.map(moves => [Move.lift(spare)] + moves)
    ways += lifted + lifted.flat_map(moves => spots.map(cell => moves + [Move.place(spare, cell)]))
  }

  ways
}

test "the third hint names locks that are enough for its longer word, and fewer wouldn't be" {
  set_time_limit(120s)
  puzzle = Place.stop(each(1..=20)).puzzle()
  book = book_of(puzzle.start)
  var rng = random.new(3)
  for _ in 0..30 {
    now = drawn_with_locks(puzzle, book, edit rng)
    for beam, goal in shine(puzzle.brightest()) {
      turns = mirrors_to_turn(puzzle, beam, now.field)
      turned = swiveled(now.field, turns)
      enough = ways_to_carry(spots_on(beam, puzzle.solved()))
        .filter(
          carries => turned.after(carries).letters_along(goal.path.map(ray => ray.cell))
            == goal.text()
        )
        .map(carries => spoiled(now, by_hand(now.field, turns, carries)))
      named = locks_named(hint_shown(puzzle, beam, :spare, now))
      expect enough.has(named) and enough.all(other => other.size >= named.size)
    }
  }
}
