// Plays the first field with locks while another tab plays too, and compares it with a plain model.
import random
import test_tabs { css }

import ../places { Place }
import ../rules/beam { shine }
import ../rules/field { Field, Move, SpareId }
import ../rules/sketch { at }
import ../rules/words { is_word }
import ./helpers/playing { open_field, square_at, tray_pane }
import ./helpers/reading { padlocks }
import ./helpers/saving { read_save, save_in_other_tab, saved_record, show }

type Step = padlock | turn | drag | undo | redo | start_over | other_tab_moves | other_tab_wins

// Words are soon spoiled, so the padlocks come up most often.
const steps = Step.all[..] + [:padlock, :padlock, :padlock, :turn, :drag, :drag, :other_tab_wins]

data Model {
  field: Field,
  past: List<Field> = [],
  future: List<Field> = [],
  locked: List<Int> = [],
  refusals: Int = 0,
  openings: Int = 0,
}

fn Model.spoiled_by(self, next: Field) -> List<Int> {
  @locked.filter(beam => shine(next)[beam] != shine(@field)[beam])
}

fn Model.show(edit self, next: Field) {
  spoiled = @spoiled_by(next)
  @locked.retain(beam => not spoiled.has(beam))
  @openings += spoiled.size
  @field = next
}

fn Model.step_to(edit self, next: Field) {
  if next == @field { return }
  @past.push(@field)
  @future.clear()
  @show(next)
}

// The model knows nothing of paths. It tries the move, and refuses it if a locked beam would
// change. Lifting the spare first catches one that's carried along a beam without changing its
// word.
fn Model.play(edit self, moves: [Move]) {
  if any count in 1..=moves.size { not @spoiled_by(@field.after(moves[..count])).is_empty() } {
    @refusals += 1
  } else {
    @step_to(@field.after(moves))
  }
}

fn Model.padlocks(self) -> List<Text> {
  var labels = List<Text>()
  for i, beam in shine(@field) {
    if beam.fate == :arrived and is_word(beam.text()) {
      labels.push("{if @locked.has(i) { "Unlock" } else { "Lock" }} beam {i + 1}")
    }
  }

  labels
}

test "in drawn play, only Undo, Redo, Start over or another tab changes a locked beam"
    with test_tabs {
  set_time_limit(240s)
  puzzle = Place.stop(1).puzzle()
  mirrors = puzzle.start.board.mirrors()
  tab = open_field("1")
  var model = Model { field: puzzle.start }, rng = random.new(1)
  for _ in 0..200 {
    mirror = mirrors[rng.below(mirrors.size)]
    tilt = model.field.board.tilt_at(mirror) else panic("that's a mirror")
    turn = Move.swivel(mirror, tilt.turned(1))
    step = steps[rng.below(steps.size)]
    match step {
      :padlock => {
        labels = model.padlocks()
        label = labels.get(rng.below(2)) else continue
        before = read_save(tab)
        tab.click(css("button[aria-label='{label}']"))
        expect read_save(tab) == before
        beam = Int(label[label.size - 1] - '1')
        if model.locked.has(beam) {
          model.locked.retain(other => other != beam)
        } else {
          model.locked.push(beam)
        }
      }
      :turn => {
        tab.click(square_at(mirror))
        model.play([turn])
      }
      :drag => {
        spare = SpareId(rng.below(2))
        spot = [at(0, 1), at(0, 3), at(1, 0), at(3, 0)][rng.below(4)]
        tab.drag(tray_pane(spare), square_at(spot))
        if model.field.spare_at(spot) is none { model.play([:lift(spare), :place(spare, spot)]) }
      }
      :undo => {
        tab.press("ctrl+z")
        if model.past.pop() is some(earlier) {
          model.future.push(model.field)
          model.show(earlier)
        }
      }
      :redo => {
        tab.press("ctrl+shift+z")
        if model.future.pop() is some(later) {
          model.past.push(model.field)
          model.show(later)
        }
      }
      :start_over => if tab.is_enabled("Start over") {
        tab.press_in("Start over", "enter")
        model.step_to(puzzle.start)
      }
      :other_tab_moves | :other_tab_wins => {
        next = if step == :other_tab_wins { puzzle.brightest() } else { model.field.after([turn]) }
        if next == model.field { continue }
        save_in_other_tab(tab, "1", puzzle, next)
        model.show(next)
        model.past.clear()
        model.future.clear()
      }
    }

    expect saved_record(tab, "1", puzzle).moves == model.field.moves_from(puzzle.origin)
    expect padlocks(tab) == model.padlocks().join(", ")
    expect tab.is_enabled("Undo") == not model.past.is_empty()
    expect tab.is_enabled("Redo") == not model.future.is_empty()
  }

  expect model.refusals >= 10 and model.openings >= 5
}
