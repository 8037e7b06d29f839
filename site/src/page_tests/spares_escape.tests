// Escape puts the held spare back where it came from.
import random { Rng }
import test_tabs { BrowserTab, css }

import ../places { Place }
import ../rules/field { Field, Move, SpareId }
import ../rules/grid { Cell }
import ../rules/puzzle { Puzzle }
import ../rules/sketch { at }
import ./helpers/playing {
  begin_drag, click_squares, deliver_rag, open_field, open_with_rang, put, square, square_at,
  tray_pane,
}
import ./helpers/reading { is_empty_handed, spellings, tally }
import ./helpers/saving { save_in_other_tab, saved_record, show }

with test_tabs

test "Escape returns a spare to its spot, however it was picked up, or else to the tray" {
  tab = open_with_rang()
  for way in ["square", "key", "tray"] {
    match way {
      "square" => click_squares(tab, "A4")
      "key" => tab.press("1")
      else => tab.click("Spare N")
    }

    expect spellings(tab)[1] == "RAG" and not is_empty_handed(tab)
    tab.press("escape")
    expect tab.is_visible("A4: spare N") and tally(tab) == "6 of 12 windows lit"
    expect is_empty_handed(tab)
  }

  for key in ["2", "escape"] { tab.press(key) }

  expect tab.count(css(".square.spare")) == 1 and tab.is_visible("A4: spare N")
  expect is_empty_handed(tab)
}

test "Escape during a drag of the other spare leaves the first in the tray" {
  tab = open_with_rang()
  click_squares(tab, "A4")
  begin_drag(tab, "Spare L", square("B1"))
  tab.press("escape")
  tab.pointer_up()
  expect tab.count(css(".square.spare")) == 0 and is_empty_handed(tab)
}

type Step = click_spot | click_tray | number_key | escape | undo | other_tab

// `home` is where the held spare stood when it was picked up.
data Model { field: Field, past: List<Field> = [], held: SpareId? = none, home: Cell? = none }

fn Model.show(edit self, field: Field) {
  @field = field
  if @held is some(spare) and field.spares[spare].cell is not none { @held = none }
}

fn Model.play(edit self, move: Move) {
  next = @field.after([move])
  if next != @field { @past.push(@field) }
  @show(next)
}

fn Model.choose(edit self, spare: SpareId) {
  @home = @field.spares[spare].cell
  @play(:lift(spare))
  @held = if @held == spare { none } else { spare }
}

fn Model.click(edit self, spot: Cell) {
  if @field.spare_at(spot) is some(spare) {
    @choose(spare)
  } else if @held is some(spare) {
    @play(:place(spare, spot))
  }
}

fn Model.escape(edit self) {
  if @held is some(spare) and @home is some(spot) and @field.spare_at(spot) is none { @click(spot) }
  @held = none
}

// With only three spots in use, a spare's own is often taken.
fn drawn_spot(edit rng: Rng) -> Cell { [at(0, 3), at(1, 0), at(3, 0)][rng.below(3)] }

fn place_in_other_tab(
  tab: BrowserTab,
  here: Puzzle,
  edit model: Model,
  move: Move,
  is_heard: Bool,
) {
  next = model.field.after([move])
  if next == model.field { return }
  save_in_other_tab(tab, "1", here, next, is_heard: is_heard)
  model.show(next)
  model.past.clear()
}

test "in drawn play, Escape is the same as putting the spare on the spot that it came from" {
  set_time_limit(240s)
  here = Place.stop(1).puzzle()
  tab = open_field("1")
  var model = Model { field: here.start }, rng = random.new(1)
  for _ in 0..300 {
    (spare, spot) = (SpareId(rng.below(2)), drawn_spot(edit rng))
    step = Step.all[rng.below(Step.all.size)]

    // The tab may not have heard of another's move when it picks a spare up, or puts it back.
    is_in_doubt = match step {
      :escape => model.held is not none and model.home is not none
      :number_key => model.held != spare
      else => false
    }

    if is_in_doubt and rng.below(2) == 0 {
      place_in_other_tab(tab, here, edit model, :place(SpareId(rng.below(2)), spot), false)
    }

    match step {
      :click_spot => {
        tab.click(square_at(spot))
        model.click(spot)
      }
      :click_tray => {
        tab.click(tray_pane(spare))
        model.choose(spare)
      }
      :number_key => {
        tab.press("{spare + 1}")
        model.choose(spare)
      }
      :escape => {
        tab.press("escape")
        model.escape()
      }
      :undo => {
        tab.press("ctrl+z")
        if model.past.pop() is some(earlier) { model.show(earlier) }
      }
      :other_tab => place_in_other_tab(tab, here, edit model, :place(spare, spot), true)
    }

    expect saved_record(tab, "1", here).moves == model.field.moves_from(here.origin)
    expect is_empty_handed(tab) == (model.held is none)
  }
}

test "Start over empties the hand, so Escape then has nothing to put back" {
  tab = open_field("1")
  deliver_rag(tab)
  put(tab, "N", "A4")
  click_squares(tab, "A4")
  tab.click("Start over")
  tab.press("escape")
  expect tab.is_visible("A4: empty") and is_empty_handed(tab) and spellings(tab) == ["WW", "RA"]
  tab.click("Undo")
  expect spellings(tab)[1] == "RAG" and tab.count(css(".square.spare")) == 0
  expect is_empty_handed(tab)
}

test "Escape abandons a drag" {
  tab = open_field("1")
  begin_drag(tab, "Spare N", square("A4"))
  tab.press("escape")
  tab.pointer_up()
  expect tab.is_visible("A4: empty") and tab.count(css(".free")) == 0
}
