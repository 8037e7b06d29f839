// A locked beam keeps its word.
import test_tabs { css, role }

import ./helpers/playing {
  begin_drag, click_squares, deliver_rag, deliver_wit, open_field, open_with_rag_locked, put,
  square, win_first_field,
}
import ./helpers/reading { locked_squares, outcomes, padlocks, said, spellings, tally, word_count }
import ./helpers/saving { read_save }

with test_tabs

test "a locked beam's mirrors won't turn, and the others will" {
  set_time_limit(120s)
  tab = open_field("1")
  expect padlocks(tab) == ""
  deliver_rag(tab)
  expect padlocks(tab) == "Lock beam 2" and locked_squares(tab) == ""
  before = read_save(tab)
  tab.click("Lock beam 2")
  expect padlocks(tab) == "Unlock beam 2" and locked_squares(tab) == "A3 A5"
  click_squares(tab, "A3")
  expect said(tab) == "Beam 2 is locked."
  tab.right_click(square("A3"))
  expect said(tab) == "Beam 2 is locked."
  tab.press_in(square("A3"), "enter")
  expect said(tab) == "Beam 2 is locked." and read_save(tab) == before
  deliver_wit(tab)
  expect spellings(tab) == ["WIT", "RAG"] and tally(tab) == "6 of 12 windows lit"
  expect said(tab) == "" and padlocks(tab) == "Lock beam 1, Unlock beam 2"
}

test "a spare can't be put in a locked beam, and is left as after any refused spot" {
  set_time_limit(120s)
  tab = open_with_rag_locked()
  tab.drag("Spare N", square("A4"))
  expect said(tab) == "Beam 2 is locked." and tab.count(css(".square.spare, .free")) == 0
  put(tab, "N", "A4")
  expect said(tab) == "Beam 2 is locked." and tab.is_visible("Put N on an outlined spot.")
  expect tab.count(css(".free")) == 5 and tab.count(css("#square-0-3.free")) == 0
  click_squares(tab, "B1")
  tab.drag(square("B1"), square("A4"))
  expect said(tab) == "Beam 2 is locked." and tab.is_visible("B1: spare N")
  tab.click("Unlock beam 2")
  tab.drag(square("B1"), square("A4"))
  expect spellings(tab)[1] == "RANG" and tally(tab) == "6 of 12 windows lit"
}

test "a spare in a locked beam can't be picked up, and the other can" {
  set_time_limit(120s)
  tab = open_field("1")
  win_first_field(tab)
  tab.click("Lock beam 1")
  expect locked_squares(tab) == "C1 D1 E1 E3" and tab.is_visible("D1: spare L, locked")
  for way in ["square", "tray", "key", "drag", "drag from the tray", "drag away"] {
    match way {
      "square" => click_squares(tab, "D1")
      "tray" => tab.click("Spare L, locked")
      "key" => tab.press("2")
      "drag" => tab.drag(square("D1"), square("B1"))
      "drag from the tray" => tab.drag("Spare L, locked", square("A3"))
      else => tab.drag(square("D1"), css("h1"))
    }

    expect said(tab) == "Beam 1 is locked." and spellings(tab) == ["WILT", "RANG"]
    expect tab.count(css(".free")) == 0
  }

  click_squares(tab, "A4")
  expect spellings(tab) == ["WILT", "RAG"] and tab.is_visible("Put N on an outlined spot.")
}

test "trying for a locked spare doesn't carry it, or make the hand forget the one that it holds" {
  set_time_limit(120s)
  tab = open_field("1")
  win_first_field(tab)
  tab.click("Lock beam 1")
  click_squares(tab, "A4 D1")
  begin_drag(tab, square("D1"), square("B1"))
  expect tab.count(css(".dragged")) == 0
  tab.pointer_up()
  tab.press("escape")
  expect spellings(tab) == ["WILT", "RANG"]
}

test "a drag that began before the lock can't take the spare out" {
  set_time_limit(120s)
  tab = open_field("1")
  win_first_field(tab)
  begin_drag(tab, square("D1"), square("B1"))
  tab.press_in("Lock beam 1", "enter")
  tab.pointer_up()
  expect said(tab) == "Beam 1 is locked." and spellings(tab) == ["WILT", "RANG"]
}

test "Escape leaves a spare in the tray if its spot is now in a locked beam" {
  set_time_limit(120s)
  tab = open_field("1")
  deliver_rag(tab)
  put(tab, "N", "A4")
  click_squares(tab, "A4")
  tab.click("Lock beam 2")
  tab.press("escape")
  expect said(tab) == "Beam 2 is locked." and tab.count(css(".square.spare, .free")) == 0
}

test "a mirror that two locked beams meet names the lower" {
  set_time_limit(120s)
  tab = open_field("5")
  click_squares(tab, "A3 A3 A3 A7 C3 C7 E3 E3 E3 E5 G7")
  expect spellings(tab) == ["SAME", "PEAK"]
  for button in ["Lock beam 2", "Lock beam 1"] { tab.click(button) }

  click_squares(tab, "E5")
  expect said(tab) == "Beam 1 is locked."
  tab.click("Unlock beam 1")
  click_squares(tab, "E5")
  expect said(tab) == "Beam 2 is locked."
  click_squares(tab, "A7")
  expect spellings(tab)[0] != "SAME" and spellings(tab)[1] == "PEAK"
  expect padlocks(tab) == "Unlock beam 2"
}

test "Undo passes over locks and refusals, and opens the lock of a beam that it changes" {
  set_time_limit(120s)
  tab = open_with_rag_locked()
  click_squares(tab, "E1 A3")
  expect said(tab) == "Beam 2 is locked."
  tab.click("Undo")
  expect tab.is_visible("E1: mirror, west to east") and padlocks(tab) == "Unlock beam 2"
  tab.click("Undo")
  expect tab.is_visible("A3: mirror, south to north") and padlocks(tab) == ""
  tab.click("Redo")
  expect spellings(tab)[1] == "RAG" and padlocks(tab) == "Lock beam 2"
}

test "the padlocks work by keyboard, and the help explains them" {
  set_time_limit(120s)
  tab = open_field("1")
  deliver_rag(tab)
  tab.press_in("Hint for beam 1", "tab")
  tab.press("enter")
  expect tab.is_focused(role(:button, "Unlock beam 2")) and locked_squares(tab) == "A3 A5"
  tab.press("space")
  expect tab.is_focused(role(:button, "Lock beam 2")) and locked_squares(tab) == ""

  // Undo takes the padlock away, and Tab goes on from where it was.
  for key in ["ctrl+z", "tab"] { tab.press(key) }

  expect tab.is_focused(role(:button, "Hint for beam 2"))
  tab.click(css("button[aria-label='How to play']"))
  expect tab.has_text(css(".help"), "Lock a beam that has its word")
}

test "leaving the field drops its locks, and so does starting over" {
  set_time_limit(120s)
  tab = open_with_rag_locked()
  tab.click("Fields")
  tab.click("Wick End, 0 stars")
  tab.back()
  expect padlocks(tab) == "Lock beam 2"
  for button in ["Lock beam 2", "Start over", "Undo"] { tab.click(button) }

  expect padlocks(tab) == "Lock beam 2"
}

test "a word that two beams bring counts once, and either beam can be locked" {
  set_time_limit(120s)
  tab = open_field("6")
  click_squares(tab, "A5 A5 E3 E3")
  expect spellings(tab) == ["NAG", "NAG"]
  expect outcomes(tab) == ["Lights 3 windows", "Already delivered"]
  expect tab.texts(css(".met")) == ["One word"] and tally(tab) == "3 of 25 windows lit"
  expect word_count(tab) == "Words found: 1 of 13" and padlocks(tab) == "Lock beam 1, Lock beam 2"
  tab.click("Lock beam 2")
  click_squares(tab, "E3")
  expect said(tab) == "Beam 2 is locked."
}
