// The bulbs' hints, and the words that they mark as helped.
import json
import random
import test_tabs { BrowserTab, css, wait }

import ../logbook { Logbook }
import ../places { Place }
import ../rules/book { book_of }
import ./helpers/playing {
  ask_for_clues, click_squares, deliver_rag, deliver_wit, open_field, press_bulb, put, square,
  win_first_field,
}
import ./helpers/reading {
  clue, color_in, coral, helped_words, hints, in_book, outcomes, spellings, word_count,
}
import ./helpers/saving { save_in_other_tab, saved_record }

with test_tabs

test "a beam's hints say a little more each time, and are left behind with their field" {
  tab = open_field("1")
  for text in [
    "Try 3 letters, starting with R.",
    "Try RAG. Dashes mark the mirrors to turn.",
    "A spare turns RAG into RANG.",
  ] {
    press_bulb(tab, 2, 1)
    expect hints(tab) == [text]
  }

  tab.click("Hide the hint for beam 2")
  deliver_wit(tab)
  press_bulb(tab, 1, 1)
  expect hints(tab) == ["Press again to have a word spelled out."]
  press_bulb(tab, 1, 1)
  expect hints(tab) == ["A spare turns WIT into WILT."]
  tab.click("Fields")
  tab.click("Wick End, 0 stars")
  expect hints(tab) == []
}

test "a hinted mirror is marked with the tilt that it needs, until it has it" {
  tab = open_field("1")
  for is_marked in [false, true] {
    press_bulb(tab, 2, 1)
    wait(600ms)
    expect (color_in(tab, "A3", right: 0.29, down: -0.29) == coral) == is_marked
  }

  click_squares(tab, "A3")
  wait(600ms)
  expect color_in(tab, "A3", right: 0.29, down: -0.29) != coral
}

test "a hint follows the spare that's in its word's way" {
  tab = open_field("1")
  tab.drag("Spare L", square("A4"))
  press_bulb(tab, 2, 2)
  expect hints(tab)
    == ["Try RAG. Dashes mark the mirrors to turn. Then take the spare L out of the beam."]
  click_squares(tab, "A4")
  expect hints(tab) == ["Try RAG. Dashes mark the mirrors to turn."]
}

test "a beam that spells its word but misses the tower is told which mirrors to turn" {
  tab = open_field("3")
  click_squares(tab, "C1 E3 E3 E3")
  expect spellings(tab)[0] == "BUN" and outcomes(tab)[0] == "Leaves the field"
  press_bulb(tab, 1, 1)
  expect hints(tab) == ["Try BUN. Dashes mark the mirrors to turn."]
}

test "a bulb's first press asks before it spells out a word that isn't found" {
  set_time_limit(120s)
  is_pressed_again = each(false, true)
  tab = open_field("1")
  deliver_rag(tab)
  press_bulb(tab, 2, 1)
  expect hints(tab) == ["Press again to have a word spelled out."]
  if is_pressed_again {
    press_bulb(tab, 2, 1)
    expect hints(tab) == ["A spare turns RAG into RANG."]
  }

  put(tab, "N", "A4")
  expect word_count(tab)
    == "Words found: 2 of 10{if is_pressed_again { " (1 with help)" } else { "" }}"
}

test "a bulb's first press spells out words that are found, and marks nothing" {
  set_time_limit(120s)
  tab = open_field("1")
  win_first_field(tab)
  press_bulb(tab, 2, 1)
  expect hints(tab) == ["A spare turns RAG into RANG."] and helped_words(tab) == ""
}

test "the hint that was kept back comes next whatever has moved, and then the bulb starts afresh" {
  set_time_limit(120s)
  tab = open_field("1")
  deliver_rag(tab)
  press_bulb(tab, 2, 1)
  expect hints(tab) == ["Press again to have a word spelled out."]
  click_squares(tab, "A3")
  expect spellings(tab)[1] == "RAAR" and hints(tab) == ["Press again to have a word spelled out."]
  press_bulb(tab, 2, 1)
  expect hints(tab) == ["A spare turns RAG into RANG."] and helped_words(tab) == "RANG"
  tab.click("Hide the hint for beam 2")
  press_bulb(tab, 2, 1)
  expect hints(tab) == ["Try 3 letters, starting with R."]
}

test "a word that a bulb spells out is helped at once, unless it has been found" {
  set_time_limit(120s)
  tab = open_field("1")
  ask_for_clues(tab, 1, 1)
  expect tab.has_text(css(".clue"), "starts with R")
  press_bulb(tab, 1, 1)
  expect helped_words(tab) == "" and tab.count(css(".clue")) == 0
  press_bulb(tab, 1, 1)
  expect tab.has_text(css(".hint"), "Try WIT.")
  tab.reload()
  expect in_book(tab, "li:not(.found) .word:not(.blanks)") == "WIT"
  expect word_count(tab) == "Words found: 0 of 10" and in_book(tab, ".with-help") == ""
  win_first_field(tab)
  press_bulb(tab, 1, 1)
  expect tab.has_text(css(".hint"), "WILT") and helped_words(tab) == "WIT"
  expect word_count(tab) == "Words found: 4 of 10 (1 with help)"
  expect in_book(tab, "li:has(.with-help) .word") == "WIT"
}

test "the last hint helps with both of its words" {
  set_time_limit(120s)
  tab = open_field("1")
  press_bulb(tab, 1, 2)
  press_bulb(tab, 2, 3)
  expect helped_words(tab) == "RAG WIT RANG"
}

test "a longer word that the player thinks of isn't helped, though a hint is open" {
  set_time_limit(120s)
  tab = open_field("1")
  press_bulb(tab, 1, 2)
  put(tab, "L", "D1")
  expect hints(tab)
    == ["Try WIT. Dashes mark the mirrors to turn. Your spare then makes it longer."]
  deliver_wit(tab)
  expect spellings(tab)[0] == "WILT" and outcomes(tab)[0] == "Lights 6 windows"
  expect word_count(tab) == "Words found: 1 of 10" and helped_words(tab) == "WIT"
}

test "a hint that's left open gives nothing away on the next field" {
  set_time_limit(120s)
  tab = open_field("1")
  press_bulb(tab, 1, 3)
  tab.click("Fields")
  tab.click("Wick End, 0 stars")
  expect helped_words(tab) == ""
  tab.back()
  expect helped_words(tab) == "WIT WILT" and tab.count(css(".hint")) == 0
}

type Step = bulb | clue | turn | drag | undo | other_tab_solves

const steps = Step.all[..] + [:bulb, :bulb, :bulb, :drag, :drag]

fn helped(tab: BrowserTab, words: [Text]) -> List<Text> {
  logbook = json.decode<Logbook>(tab.stored(:local, "logbook") else `{}`)
  words.filter(word => logbook.is_helped("1", word))
}

fn spelled_out(tab: BrowserTab, words: [Text]) -> List<Text> {
  shown = "{hints(tab).join(" ")} {clue(tab)}".replace(".", "")
  words.filter(word => shown.words().list().has(word))
}

test "in drawn play, an unfound word is helped just when a later press spells it out" {
  set_time_limit(240s)
  puzzle = Place.stop(1).puzzle()
  words = book_of(puzzle.start).map(entry => entry.word)
  var rng = random.new(1), marks = 0, warnings = 0

  // Marks are for good, so each round has a browser of its own.
  for round in 0..8 {
    tab = open_field("1", browser: "round {round}")
    for _ in 0..16 {
      before = helped(tab, words)
      var may_mark = false
      match steps[rng.below(steps.size)] {
        :bulb => {
          row = ".beam:nth-child({rng.below(2) + 1})"
          may_mark = tab.count(css("{row} .hint")) == 1
          tab.click(css("{row} button:last-child"))
          warnings += tab.count(css("{row} .hint"), showing: "Press again")
        }
        :clue => {
          number = rng.below(words.size)
          if saved_record(tab, "1", puzzle).words.has(words[number]) { continue }
          may_mark = true
          ask_for_clues(tab, number + 1, if clue(tab) == "" { rng.below(3) + 1 } else { 1 })
        }
        :turn => click_squares(tab, ["A3", "A5", "C1", "E1"][rng.below(4)])
        :drag => tab.drag(["Spare N", "Spare L"][rng.below(2)], square(["A4", "D1"][rng.below(2)]))
        :undo => tab.press("ctrl+z")
        :other_tab_solves => save_in_other_tab(tab, "1", puzzle, puzzle.solved())
      }

      found = saved_record(tab, "1", puzzle).words
      given_away =
        spelled_out(tab, words).filter(word => not found.has(word) and not before.has(word))
      expect may_mark or given_away == []
      expect helped(tab, words) == words.filter(word => before.has(word) or given_away.has(word))
      marks += given_away.size
    }

    tab.close()
  }

  expect marks >= 10 and warnings >= 3
}
