// A tab that hasn't heard of another's play catches up before it does anything.
import random { Rng }
import test_tabs { BrowserTab, css }

import ../places { Place }
import ../rules/field { Field, Move }
import ../rules/grid { Cell }
import ../rules/sketch { at }
import ./helpers/playing {
  ask_for_clues, begin_drag, click_squares, deliver_wit, open_field, open_with_rang, press_bulb,
  put, square, square_at, tray_pane, win_first_field,
}
import ./helpers/reading {
  clue, found_words, helped_words, hints, is_empty_handed, locked_squares, padlocks, said,
  spellings,
}
import ./helpers/saving { read_save, save_in_other_tab, saved_field, write_save }

with test_tabs

test "a move keeps the stars and words that another tab has only just saved" {
  tab = open_field("1")
  theirs = `{"records":{"1":{"letters":"TIGWAR","stars":2,"words":["WIT","RAG"]},"2":{"stars":3}}}`
  write_save(tab, theirs, is_heard: false)
  click_squares(tab, "A1")
  expect found_words(tab) == "RAG WIT"
  tab.click("Fields")
  expect tab.is_visible("Firstlight, 2 stars") and tab.is_visible("Wick End, 3 stars")
}

test "neither a move nor Undo erases a position that another tab has only just saved" {
  tab = open_field("1")
  deliver_wit(tab)
  theirs = read_save(tab)
  tab.click("Start over")
  click_squares(tab, "A1")
  write_save(tab, theirs, is_heard: false)
  tab.click(each(square("A1"), "Undo"))
  expect spellings(tab) == ["WIT", "RA"]
}

test "a mirror turns from its saved tilt, even if this tab hasn't heard of that" {
  set_time_limit(120s)
  is_clockwise = each(true, false)
  tab = open_field("1")
  click_squares(tab, "A5 A5")
  theirs = read_save(tab)
  write_save(tab, none)
  write_save(tab, theirs, is_heard: false)
  expect tab.is_visible("A5: mirror, west to east")
  if is_clockwise { tab.click(square("A5")) } else { tab.right_click(square("A5")) }

  bearing = if is_clockwise { "southwest to northeast" } else { "northwest to southeast" }
  expect tab.is_visible("A5: mirror, {bearing}")
}

test "a spare that another tab has only just placed is no longer in the hand" {
  tab = open_field("1")
  tab.drag("Spare N", square("A4"))
  placed = read_save(tab)
  click_squares(tab, "A4")
  write_save(tab, placed, is_heard: false)
  tab.press_in(square("B1"), "enter")
  expect tab.is_visible("A4: spare N") and tab.is_visible("B1: empty")
}

test "Escape leaves a spare where another tab has put it, whether or not this one has heard" {
  set_time_limit(120s)
  tab = open_with_rang()
  tab.drag(square("A4"), square("B1"))
  theirs = read_save(tab)
  tab.click("Undo")
  click_squares(tab, "A4")
  write_save(tab, theirs, is_heard: each(true, false))
  tab.press("escape")
  expect tab.is_visible("B1: spare N") and is_empty_handed(tab)
}

test "a lock that another tab has only just opened refuses nothing" {
  set_time_limit(120s)
  tab = open_field("1")
  click_squares(tab, "A5")
  theirs = read_save(tab)
  click_squares(tab, "A3")
  tab.click("Lock beam 2")
  write_save(tab, theirs, is_heard: false)
  put(tab, "N", "A4")
  expect said(tab) == "" and tab.is_visible("A4: spare N")
}

test "a beam that another tab has only just spoiled isn't locked" {
  set_time_limit(120s)
  tab = open_field("1")
  click_squares(tab, "A5 A3 A3")
  theirs = read_save(tab)
  tab.click("Undo")
  write_save(tab, theirs, is_heard: false)
  tab.click("Lock beam 2")
  expect said(tab) == "" and locked_squares(tab) == "" and padlocks(tab) == ""
  expect tab.is_visible("A3: mirror, west to east") and spellings(tab)[1] == "RAAR"
  expect tab.is_disabled("Undo")
}

test "help isn't a move, and knows what another tab has only just saved" {
  set_time_limit(120s)
  tab = open_field("1")
  deliver_wit(tab)
  theirs = read_save(tab)?.replace("moves", "forgotten")
  write_save(tab, none)
  press_bulb(tab, 1, 1)
  write_save(tab, theirs, is_heard: false)
  press_bulb(tab, 1, 1)
  expect helped_words(tab) == "" and read_save(tab) == theirs
  tab.store(:local, "logbook", `{"helped":{"1":["RAT"]}}`, is_heard: false)
  press_bulb(tab, 2, 2)
  expect helped_words(tab) == "RAG RAT" and read_save(tab) == theirs
}

test "a first press knows the position and the words that another tab has only just saved" {
  set_time_limit(120s)
  tab = open_field("1")
  win_first_field(tab)
  theirs = read_save(tab)
  write_save(tab, none)
  write_save(tab, theirs, is_heard: false)
  press_bulb(tab, 2, 1)
  expect hints(tab) == ["A spare turns RAG into RANG."] and helped_words(tab) == ""
}

test "the way starts from a position that another tab has only just saved" {
  set_time_limit(120s)
  tab = open_field("10")
  click_squares(tab, "C3")
  theirs = read_save(tab)
  tab.click("Undo")
  ask_for_clues(tab, 4, 2)
  write_save(tab, theirs, is_heard: false)
  tab.click("Next clue")
  expect clue(tab) == "Beam 2 can bring BEAN. Turn E7 to the dashes."
}

type Step = click | right_click | menu_key | enter | tray | number_key | escape | undo | drag | drop

const spots = [at(0, 3), at(1, 0), at(3, 0)]

// The other tab always changes the square that's about to be used.
fn drawn_move(field: Field, cell: Cell, edit rng: Rng) -> Move {
  if field.board.tilt_at(cell) is some(tilt) { return :swivel(cell, tilt.turned(rng.below(3) + 1)) }
  if field.spare_at(cell) is some(spare) { :lift(spare) } else { :place(rng.below(2), cell) }
}

// The spare that's held, and any refusal.
fn shown(tab: BrowserTab) -> List<Text> { tab.texts(css(".tray [aria-pressed=true], .refusal p")) }

// The first field is played alike in two browsers, of which only one hears of the other tab.
test "every move, by pointer or key, is the same whether or not the tab had heard of the last" {
  set_time_limit(240s)
  puzzle = Place.stop(1).puzzle()
  (hearing, deaf) = (open_field("1", browser: "hearing"), open_field("1", browser: "deaf"))
  var rng = random.new(1)
  for _ in 0..100 {
    step = Step.all[rng.below(Step.all.size)]
    is_turn = step is :right_click | :menu_key or (step is :click | :enter and rng.below(4) == 0)
    cell = if is_turn { at(0, 4) } else { spots[rng.below(3)] }
    (here, number) = (square_at(cell), rng.below(2) + 1)
    pane = tray_pane(number - 1)

    field = saved_field(hearing, "1", puzzle)
    theirs = field.after([drawn_move(field, cell, edit rng)])
    for tab in [hearing, deaf] {
      // The other tab moves in the middle of this drag.
      if step == :drop { begin_drag(tab, pane, here) }
      save_in_other_tab(tab, "1", puzzle, theirs, is_heard: tab == hearing)
      match step {
        :click => tab.click(here)
        :right_click => tab.right_click(here)
        :menu_key => tab.fire_event(here, "contextmenu")
        :enter => tab.press_in(here, "enter")
        :tray => tab.click(pane)
        :number_key => tab.press("{number}")
        :escape => tab.press("escape")
        :undo => tab.press("ctrl+z")
        :drag => tab.drag(here, square("A2"))
        :drop => tab.pointer_up()
      }
    }

    expect (step, read_save(deaf)) == (step, read_save(hearing))
    expect (step, shown(deaf)) == (step, shown(hearing))
  }
}
