// Picking up, dragging and placing the spares.
import test_tabs { BrowserTab, css }

import ./helpers/playing {
  begin_drag, click_squares, deliver_rag, deliver_wit, open_field, square, tray_pane,
}
import ./helpers/reading { no_spot, outcomes, spellings, tally }

with test_tabs

test "spares are placed by clicking or by dragging, and light the whole town" {
  tab = open_field("1")
  deliver_wit(tab)
  deliver_rag(tab)
  tab.click("Spare L")
  expect tab.count(css(".free")) == 6
  click_squares(tab, "D1")
  expect spellings(tab) == ["WILT", "RAG"] and tally(tab) == "9 of 12 windows lit"
  begin_drag(tab, "Spare N", square("A4"))
  expect tab.texts(css(".dragged")) == ["N"]
  tab.pointer_up()
  expect spellings(tab) == ["WILT", "RANG"] and tally(tab) == "12 of 12 windows lit"
  expect outcomes(tab) == ["Lights 6 windows", "Lights 6 windows"]
  expect tab.count(css(".met")) == 3 and tab.count(css(".free")) == 0
}

test "a spare is refused by a square that's taken, and stays in the hand" {
  tab = open_field("1")
  tab.click("Spare L")
  click_squares(tab, "C2 B2 C3 E5")
  expect tab.is_visible(no_spot)
  click_squares(tab, "B1")
  expect tab.is_visible("B1: spare L") and tab.is_visible("C2: pane T")
}

test "a placed spare is dragged to another spot, but not onto a mirror or the other spare" {
  tab = open_field("1")
  tab.drag("Spare L", square("B1"))
  tab.drag("Spare N", square("A2"))
  tab.drag(square("A2"), square("A4"))
  tab.drag(square("A4"), square("A3"))
  tab.drag(square("A4"), square("B1"))
  for label in ["A2: empty", "A4: spare N", "B1: spare L", "A3: mirror, south to north"] {
    expect tab.is_visible(label)
  }
}

test "a spare leaves the field when it's dragged off it, or clicked" {
  tab = open_field("1")
  tab.drag("Spare N", square("A4"))
  tab.drag(square("A4"), css("h1"))
  expect tab.is_visible("A4: empty") and tab.count(css(".free")) == 0
  tab.drag("Spare N", square("A4"))
  click_squares(tab, "A4")
  expect tab.is_visible("A4: empty") and tab.is_visible("Put N on an outlined spot.")
}

test "a finger drags a spare, unless the touch is interrupted" {
  tab = open_field("1")
  tab.finger_down("Spare N", 20.0, 20.0)
  tab.finger_move(square("A4"), 40.0, 40.0)
  tab.cancel_touch()
  expect tab.is_visible("A4: empty") and tab.count(css(".dragged")) == 0
  tab.finger_down("Spare N", 20.0, 20.0)
  tab.finger_move(square("A4"), 40.0, 40.0)
  tab.finger_up()
  expect tab.is_visible("A4: spare N")
}

test "a second finger doesn't drop the spare that the first is dragging" {
  tab = open_field("1")
  tab.finger_down("Spare N", 20.0, 20.0)
  tab.finger_move(square("A4"), 40.0, 40.0)
  tab.finger_down(each(square("B1"), "Spare L"), 20.0, 20.0, finger: 2)
  tab.finger_up(finger: 2)
  tab.finger_up()
  expect tab.is_visible("A4: spare N") and tab.is_visible("B1: empty")
}

test "wherever a second finger presses and lets go, the first one's drag is the only move" {
  set_time_limit(240s)
  tab = open_field("1")
  tab.drag("Spare L", square("B1"))
  for from in ["Spare N", "Spare L", square("B1"), square("D1"), square("A3")] {
    for to in [from, square("A2")] {
      tab.finger_down("Spare N", 10.0, 10.0)
      tab.finger_move(square("A4"), 40.0, 40.0)
      tab.finger_down(from, 35.0, 35.0, finger: 2)
      tab.finger_move(to, 35.0, 35.0, finger: 2)
      tab.finger_up(finger: 2)
      tab.finger_up()
      for label in ["A4: spare N", "B1: spare L", "A3: mirror, south to north"] {
        expect tab.is_visible(label)
      }

      tab.click("Undo")
    }
  }
}

test "a spare that's dragged away and back stays on its spot" {
  tab = open_field("1")
  tab.drag("Spare N", square("A4"))
  tab.point_at(square("A4"), 40.0, 40.0)
  tab.pointer_down()
  for name in ["B1", "A4"] { tab.point_at(square(name), 40.0, 40.0) }

  tab.pointer_up()
  expect tab.is_visible("A4: spare N")
}

type Pointer = mouse | finger

// Presses on the first stop, passes over the others, and lets go on the last.
fn travel(tab: BrowserTab, pointer: Pointer, stops: [Text]) {
  if pointer == :mouse {
    tab.point_at(stops[0], 20.0, 20.0)
    tab.pointer_down()
    for stop in stops { tab.point_at(stop, 28.0, 20.0) }

    tab.pointer_up()
  } else {
    tab.finger_down(stops[0], 20.0, 20.0)
    for stop in stops { tab.finger_move(stop, 28.0, 20.0) }

    tab.finger_up()
  }
}

test "a drag leaves its spare where it's let go, wherever it began, unless that square is taken" {
  set_time_limit(240s)
  pointer = each(Pointer.all)
  (tray, outside, taken) = (tray_pane(0), css("h1"), square("A3"))
  tab = open_field("1")
  for from in [tray, square("A4")] {
    for to in [tray, outside, taken, square("A4"), square("A2")] {
      // Two clicks pick the spare up and put it where the drag begins.
      tab.click(tray)
      tab.click(from)
      travel(tab, pointer, [from, square("B1"), to])

      end = if to == taken { from } else if to == outside { tray } else { to }
      expect tab.count(css(".square.spare")) == if end == tray { 0 } else { 1 }
      expect end == tray or tab.name_of(end).ends_with("spare N")
      expect tab.count(css(".free, .dragged")) == 0
    }
  }

  expect tab.is_visible("A3: mirror, south to north")
}

test "a press that wobbles without leaving its spare picks it up" {
  tab = open_field("1")
  pointer = each(Pointer.all)
  for target in [tray_pane(0), square("A4")] {
    travel(tab, pointer, [target])
    expect tab.is_visible("Put N on an outlined spot.")
    click_squares(tab, "A4")
  }
}
