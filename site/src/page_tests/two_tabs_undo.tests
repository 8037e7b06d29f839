// A tab keeps its Undo until another tab moves on the same field. The first test compares drawn
// play with a plain model.
import random
import test_tabs { BrowserTab }

import ../places { Place }
import ../rules/field { Field }
import ../rules/grid { Cell }
import ../rules/puzzle { Puzzle }
import ../rules/sketch { at }
import ./helpers/playing { deliver_rag, open_field, square, square_at }
import ./helpers/reading { spellings }
import ./helpers/saving { save_in_other_tab, saved_field, saved_record }

with test_tabs

type Step = turn | undo | redo | start_over | other_tab_here | other_tab_elsewhere

data Model { field: Field, past: List<Field> = [], future: List<Field> = [] }

fn Model.step_to(edit self, field: Field) {
  if field != @field { self = Model { field, past: @past + [@field] } }
}

fn Model.undo(edit self) {
  if @past.pop() is some(earlier) { @future.push(replace(edit @field, earlier)) }
}

fn Model.redo(edit self) {
  if @future.pop() is some(later) { @past.push(replace(edit @field, later)) }
}

fn turned(field: Field, mirror: Cell) -> Field {
  tilt = field.board.tilt_at(mirror) else panic("there's no mirror there")
  field.after([:swivel(mirror, tilt.turned(1))])
}

// The other tab keeps to the mirror at C1.
fn play_in_other_tab(tab: BrowserTab, id: Str, puzzle: Puzzle, is_heard: Bool) {
  theirs = turned(saved_field(tab, id, puzzle), at(2, 0))
  save_in_other_tab(tab, id, puzzle, theirs, is_heard: is_heard)
}

test "a tab can undo its own moves, until another tab moves on the same field" {
  set_time_limit(240s)
  (here, elsewhere) = (Place.stop(1).puzzle(), Place.stop(2).puzzle())
  tab = open_field("1")
  var model = Model { field: here.start }, rng = random.new(1)
  for _ in 0..120 {
    is_heard = rng.below(2) == 0
    match Step.all[rng.below(Step.all.size)] {
      :turn => {
        mirror = at(0, 2 * rng.below(3))
        tab.click(square_at(mirror))
        model.step_to(turned(model.field, mirror))
      }
      :undo => {
        tab.press("ctrl+z")
        model.undo()
      }
      :redo => {
        tab.press("ctrl+shift+z")
        model.redo()
      }
      :start_over => if tab.is_enabled("Start over") {
        tab.click("Start over")
        model.step_to(here.start)
      }
      :other_tab_here => {
        play_in_other_tab(tab, "1", here, is_heard)
        model = Model { field: turned(model.field, at(2, 0)) }
      }
      :other_tab_elsewhere => play_in_other_tab(tab, "2", elsewhere, is_heard)
    }

    expect saved_record(tab, "1", here).moves == model.field.moves_from(here.origin)
  }
}

test "Undo can't erase what another tab has played" {
  set_time_limit(120s)
  tab = open_field("1")
  tab.click(square("E1"))
  expect tab.is_enabled("Undo")
  deliver_rag(open_field("1"))
  expect tab.is_disabled("Undo")
}

test "starting over can be undone after another tab has played a different field" {
  set_time_limit(120s)
  tab = open_field("1")
  deliver_rag(tab)
  tab.click("Start over")
  open_field("2").click(square("C1"))
  expect tab.is_enabled("Undo")
  tab.click("Undo")
  expect spellings(tab) == ["WW", "RAG"]
}
