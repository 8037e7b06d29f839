// Plays the first field with the bulbs and clues, and watches which words are marked as helped.
import json
import random
import test_tabs { BrowserTab, css }

import ./logbook { Logbook }
import ./page_tests/helpers/playing { ask_for_clues, click_squares, open_field, square }
import ./page_tests/helpers/reading { clue, hints }
import ./page_tests/helpers/saving { save_in_other_tab, saved_record }
import ./places { Place }
import ./rules/book { book_of }

type Step = bulb | clue | turn | drag | undo | other_tab_solves

const steps = Step.all[..] + [:bulb, :bulb, :bulb, :drag, :drag]

fn helped(tab: BrowserTab, words: [Text]) -> List<Text> {
  logbook = json.decode<Logbook>(tab.stored(:local, "logbook") else `{}`)
  words.filter(word => logbook.is_helped("1", word))
}

fn spelled_out(tab: BrowserTab, words: [Text]) -> List<Text> {
  shown = "{hints(tab).join(" ")} {clue(tab)}".replace(".", "")
  words.filter(word => shown.words().list().has(word))
}

test "in drawn play, an unfound word is helped just when a later press spells it out"
    with test_tabs {
  set_time_limit(240s)
  puzzle = Place.stop(1).puzzle()
  words = book_of(puzzle.start).map(entry => entry.word)
  var rng = random.new(1), marks = 0, warnings = 0

  // Marks are for good, so each round has a browser of its own.
  for round in 0..8 {
    tab = open_field("1", browser: "round {round}")
    for _ in 0..16 {
      before = helped(tab, words)
      var may_mark = false
      match steps[rng.below(steps.size)] {
        :bulb => {
          row = ".beam:nth-child({rng.below(2) + 1})"
          may_mark = tab.count(css("{row} .hint")) == 1
          tab.click(css("{row} button:last-child"))
          warnings += tab.count(css("{row} .hint"), showing: "Press again")
        }
        :clue => {
          number = rng.below(words.size)
          if saved_record(tab, "1", puzzle).words.has(words[number]) { continue }
          may_mark = true
          ask_for_clues(tab, number + 1, if clue(tab) == "" { rng.below(3) + 1 } else { 1 })
        }
        :turn => click_squares(tab, ["A3", "A5", "C1", "E1"][rng.below(4)])
        :drag => tab.drag(["Spare N", "Spare L"][rng.below(2)], square(["A4", "D1"][rng.below(2)]))
        :undo => tab.press("ctrl+z")
        :other_tab_solves => save_in_other_tab(tab, "1", puzzle, puzzle.solved())
      }

      found = saved_record(tab, "1", puzzle).words
      given_away =
        spelled_out(tab, words).filter(word => not found.has(word) and not before.has(word))
      expect may_mark or given_away == []
      expect helped(tab, words) == words.filter(word => before.has(word) or given_away.has(word))
      marks += given_away.size
    }

    tab.close()
  }

  expect marks >= 10 and warnings >= 3
}
