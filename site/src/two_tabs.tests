// Plays the first field while another tab plays too, and compares it with a plain model.
import random
import test_tabs { BrowserTab }

import ./page_tests/helpers/playing { open_field, square_at }
import ./page_tests/helpers/saving { save_in_other_tab, saved_field, saved_record }
import ./places { Place }
import ./rules/field { Field }
import ./rules/grid { Cell }
import ./rules/puzzle { Puzzle }
import ./rules/sketch { at }

type Step = turn | undo | redo | start_over | other_tab_here | other_tab_elsewhere

data Model { field: Field, past: List<Field> = [], future: List<Field> = [] }

fn Model.step_to(edit self, field: Field) {
  if field != @field { self = Model { field, past: @past + [@field] } }
}

fn Model.undo(edit self) {
  if @past.pop() is some(earlier) { @future.push(replace(edit @field, earlier)) }
}

fn Model.redo(edit self) {
  if @future.pop() is some(later) { @past.push(replace(edit @field, later)) }
}

fn turned(field: Field, mirror: Cell) -> Field {
  tilt = field.board.tilt_at(mirror) else panic("there's no mirror there")
  field.after([:swivel(mirror, tilt.turned(1))])
}

// The other tab keeps to the mirror at C1.
fn play_in_other_tab(tab: BrowserTab, id: Str, puzzle: Puzzle, is_heard: Bool) {
  theirs = turned(saved_field(tab, id, puzzle), at(2, 0))
  save_in_other_tab(tab, id, puzzle, theirs, is_heard: is_heard)
}

test "a tab can undo its own moves, until another tab moves on the same field" with test_tabs {
  set_time_limit(240s)
  (here, elsewhere) = (Place.stop(1).puzzle(), Place.stop(2).puzzle())
  tab = open_field("1")
  var model = Model { field: here.start }, rng = random.new(1)
  for _ in 0..120 {
    is_heard = rng.below(2) == 0
    match Step.all[rng.below(Step.all.size)] {
      :turn => {
        mirror = at(0, 2 * rng.below(3))
        tab.click(square_at(mirror))
        model.step_to(turned(model.field, mirror))
      }
      :undo => {
        tab.press("ctrl+z")
        model.undo()
      }
      :redo => {
        tab.press("ctrl+shift+z")
        model.redo()
      }
      :start_over => if tab.is_enabled("Start over") {
        tab.click("Start over")
        model.step_to(here.start)
      }
      :other_tab_here => {
        play_in_other_tab(tab, "1", here, is_heard)
        model = Model { field: turned(model.field, at(2, 0)) }
      }
      :other_tab_elsewhere => play_in_other_tab(tab, "2", elsewhere, is_heard)
    }

    expect saved_record(tab, "1", here).moves == model.field.moves_from(here.origin)
  }
}
