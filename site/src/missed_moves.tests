// Plays the first field alike in two browsers, of which only one hears of another tab's moves.
import random { Rng }
import test_tabs { BrowserTab, css }

import ./page_tests/helpers/playing { begin_drag, open_field, square, square_at, tray_pane }
import ./page_tests/helpers/saving { read_save, save_in_other_tab, saved_field }
import ./places { Place }
import ./rules/field { Field, Move }
import ./rules/grid { Cell }
import ./rules/sketch { at }

type Step = click | right_click | menu_key | enter | tray | number_key | escape | undo | drag | drop

const spots = [at(0, 3), at(1, 0), at(3, 0)]

// The other tab always changes the square that's about to be used.
fn drawn_move(field: Field, cell: Cell, edit rng: Rng) -> Move {
  if field.board.tilt_at(cell) is some(tilt) { return :swivel(cell, tilt.turned(rng.below(3) + 1)) }
  if field.spare_at(cell) is some(spare) { :lift(spare) } else { :place(rng.below(2), cell) }
}

// The spare that's held, and any refusal.
fn shown(tab: BrowserTab) -> List<Text> { tab.texts(css(".tray [aria-pressed=true], .toast")) }

test "every move, by pointer or key, is the same whether or not the tab had heard of the last"
    with test_tabs {
  set_time_limit(240s)
  puzzle = Place.stop(1).puzzle()
  (hearing, deaf) = (open_field("1", browser: "hearing"), open_field("1", browser: "deaf"))
  var rng = random.new(1)
  for _ in 0..100 {
    step = Step.all[rng.below(Step.all.size)]
    is_turn = step is :right_click | :menu_key or (step is :click | :enter and rng.below(4) == 0)
    cell = if is_turn { at(0, 4) } else { spots[rng.below(3)] }
    (here, number) = (square_at(cell), rng.below(2) + 1)
    pane = tray_pane(number - 1)

    field = saved_field(hearing, "1", puzzle)
    theirs = field.after([drawn_move(field, cell, edit rng)])
    for tab in [hearing, deaf] {
      // The other tab moves in the middle of this drag.
      if step == :drop { begin_drag(tab, pane, here) }
      save_in_other_tab(tab, "1", puzzle, theirs, is_heard: tab == hearing)
      match step {
        :click => tab.click(here)
        :right_click => tab.right_click(here)
        :menu_key => tab.fire_event(here, "contextmenu")
        :enter => tab.press_in(here, "enter")
        :tray => tab.click(pane)
        :number_key => tab.press("{number}")
        :escape => tab.press("escape")
        :undo => tab.press("ctrl+z")
        :drag => tab.drag(here, square("A2"))
        :drop => tab.pointer_up()
      }
    }

    expect (step, read_save(deaf)) == (step, read_save(hearing))
    expect (step, shown(deaf)) == (step, shown(hearing))
  }
}
