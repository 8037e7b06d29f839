// Finds positions that take the most room, and locks all that can be locked there.
import random
import test_tabs { BrowserTab }

import ../../rules/beam { shine }
import ../../rules/field { Field }
import ../../rules/grid { Tilt }
import ../../rules/locks { Locks }
import ./reading { padlocks }

pub fn letter_count(field: Field) -> Int { shine(field).sum(beam => beam.letters.size) }

// Makes drawn moves, and keeps each that doesn't lower the score.
pub fn with_most(start: Field, score: fn(Field) -> Int) -> Field {
  (mirrors, cells) = (start.board.mirrors(), start.board.cells())
  var field = start, rng = random.new(1)
  for _ in 0..3000 {
    next = field.after([
      :swivel(mirrors[rng.below(mirrors.size)], Tilt.all[rng.below(4)]),
      :swivel(mirrors[rng.below(mirrors.size)], Tilt.all[rng.below(4)]),
      :place(rng.below(2), cells[rng.below(cells.size)]),
    ])
    if score(next) >= score(field) { field = next }
  }

  field
}

pub fn all_locked(field: Field) -> Locks {
  var locks = Locks()
  for beam in 0..field.suns.size { locks.lock(field, beam) }

  locks
}

pub fn lock_all(tab: BrowserTab) {
  for beam in 1..=4 {
    if padlocks(tab).contains("Lock beam {beam}") { tab.click("Lock beam {beam}") }
  }
}
