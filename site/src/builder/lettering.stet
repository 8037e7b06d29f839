// Stands panes along routes so that they spell words, as a crossword is filled in.
import random { Rng }

import ../rules/field { Board, Letter }
import ../rules/grid { Cell }
import ../rules/words

// The cells of every route that spells a word are settled, so a later word can't spoil it.
pub data Lettering { board: Board, settled: Set<Cell> = Set() }

fn Lettering.is_open(self, cell: Cell) -> Bool {
  @board.at(cell) == :ground and not @settled.has(cell)
}

fn Lettering.letter_at(self, cell: Cell) -> Letter? {
  if @board.at(cell) is some(:pane(letter)) { letter } else { none }
}

// Makes one try at having the route spell an everyday word of this length, with the panes that
// it already crosses. If it returns none, nothing has changed.
pub fn Lettering.plant(edit self, route: [Cell], length: Int, edit rng: Rng) -> Text? {
  stops = try @choose_stops(route, length, edit rng)
  fixed = stops.map(cell => @letter_at(cell))
  word = try rng.choice(words.everyday[length].filter(word => fits(word, stops, fixed)))
  for i, cell in stops { @board.put(cell, :pane(word[i])) }
  for cell in route { @settled.add(cell) }

  word
}

// Picks the cell for each letter in turn. One that the route crosses twice gives two letters.
fn Lettering.choose_stops(self, route: [Cell], length: Int, edit rng: Rng) -> List<Cell>? {
  var open = route.filter(cell => @is_open(cell))
  rng.shuffle(edit open)
  var stops = route.filter(cell => @letter_at(cell) is not none)
  while stops.size < length {
    added = try open.pop()
    stops = route.filter(cell => cell == added or stops.has(cell))
  }

  if stops.size == length { stops } else { none }
}

fn fits(word: Str, stops: [Cell], fixed: [Letter?]) -> Bool {
  for i in 0..stops.size {
    if fixed[i] is some(letter) and letter != word[i] { return false }
    for j in 0..i {
      if stops[j] == stops[i] and word[j] != word[i] { return false }
    }
  }

  true
}
