// Plays the first field alike in two browsers, of which only one hears of another tab's moves.
import json
import random { Rng }
import test_tabs { BrowserTab, css }

import ./places { Place }
import ./playing { open_field, square }
import ./progress { Progress }
import ./rules/field { Move }
import ./rules/grid { Tilt }
import ./rules/puzzle { Puzzle }
import ./rules/sketch { at }

type Step =
  | click
  | right_click
  | enter
  | shift_enter
  | tray
  | number_key
  | escape
  | undo
  | drag
  | drop

// With one mirror and two spots in use, the other tab has often changed the square that's chosen.
const names = ["A5", "A4", "D1", "A4", "D1"]

fn drawn_move(edit rng: Rng) -> Move {
  match rng.below(4) {
    0 => :swivel(at(0, 4), Tilt.all[rng.below(4)])
    1 => :lift(rng.below(2))
    else => :place(rng.below(2), [at(0, 3), at(3, 0)][rng.below(2)])
  }
}

fn saved_after(move: Move, tab: BrowserTab, puzzle: Puzzle) -> Text {
  var theirs = json.decode<Progress>(tab.stored(:local, "progress") else `{}`)
  theirs.note("1", puzzle, puzzle.origin.after(theirs.record("1", puzzle).moves + [move]))
  json.encode(theirs)
}

fn hand(tab: BrowserTab) -> List<Text> { tab.texts(css(".tray [aria-pressed=true], .dragged")) }

test "every move, by pointer or key, is the same whether or not the tab had heard of the last"
    with test_tabs {
  set_time_limit(240s)
  puzzle = Place.stop(1).puzzle()
  (hearing, deaf) = (open_field("1", browser: "hearing"), open_field("1", browser: "deaf"))
  var rng = random.new(1)
  for _ in 0..150 {
    step = Step.all[rng.below(Step.all.size)]
    (here, there) = (square(names[rng.below(names.size)]), square(names[rng.below(names.size)]))
    number = rng.below(2) + 1
    pane = css(".tray button:nth-child({number})")
    theirs = saved_after(drawn_move(edit rng), hearing, puzzle)
    for tab in [hearing, deaf] {
      // The other tab moves in the middle of this drag.
      if step == :drop {
        tab.point_at(pane, 20.0, 20.0)
        tab.pointer_down()
        tab.point_at(there, 40.0, 40.0)
      }

      tab.store(:local, "progress", theirs, is_heard: tab == hearing)
      match step {
        :click => tab.click(here)
        :right_click => tab.right_click(here)
        :enter => tab.press_in(here, "enter")
        :shift_enter => tab.press_in(here, "shift+enter")
        :tray => tab.click(pane)
        :number_key => tab.press("{number}")
        :escape => tab.press("escape")
        :undo => tab.press("ctrl+z")
        :drag => tab.drag(here, there)
        :drop => tab.pointer_up()
      }
    }

    expect (step, deaf.stored(:local, "progress")) == (step, hearing.stored(:local, "progress"))
    expect (step, hand(deaf)) == (step, hand(hearing))
  }
}
