// The word book, and the count of the words found.
import test_tabs { css }

import ./helpers/playing { click_squares, open_field, win_first_field }
import ./helpers/reading { found_words, in_book, spellings, word_count }
import ./helpers/saving { read_save, write_save }

with test_tabs

test "the first field's book starts blank, and a win fills in four of its ten words" {
  set_time_limit(120s)
  tab = open_field("1")
  expect word_count(tab) == "Words found: 0 of 10"
  expect in_book(tab, ".word") == "___ ___ ___ ___ ____ ____ ____ ____ ____ ____"
  expect in_book(tab, "li:nth-child(-n + 4) .tag") == ""
  expect in_book(tab, "li:nth-child(n + 5) .tag") == List.filled(6, "needs a spare").join(" ")
  expect read_save(tab) is none
  win_first_field(tab)
  expect word_count(tab) == "Words found: 4 of 10" and tab.count(css(".medal")) == 0
  expect in_book(tab, ".word") == "RAG ___ ___ WIT ____ ____ RANG ____ WILT ____"
}

test "a screen reader is told only how long an unfound word is" {
  tab = open_field("1")
  tab.click("Words found: 0 of 10")
  expect tab.attribute(css(".book li:nth-child(8) .word"), "aria-label") == "4 letters, not found"
  expect tab.count(css(`.book [aria-label*="RA"], .book [aria-label*="WI"]`)) == 0
}

test "a word can have both tags, and the help explains them" {
  tab = open_field("6")
  expect in_book(tab, "li:nth-child(4) .tag") == "crosses a pane twice"
  expect in_book(tab, "li:nth-child(6) .tag") == "needs a spare crosses a pane twice"
  tab.click(css("button[aria-label='How to play']"))
  expect tab.is_visible("Needs a spare:") and tab.is_visible("Crosses a pane twice:")
}

test "a browser finds as many words as the rules' tests do" {
  set_time_limit(120s)
  tab = open_field("1")
  for (id, count) in [("11", 10), ("15", 35), ("16", 33), ("20", 18), ("2027-01-08", 28)] {
    tab.visit("/?field={id}")
    expect word_count(tab) == "Words found: 0 of {count}"
  }
}

const old_save = `{"records":{"8":{"letters":"RWAKITTLPTAS","moves":[{"swivel":[{"column":0,"row":4},"falling"]}],"stars":2,"words":["PARK","WILT","ABETED"]}},"last_played":"3"}`

test "an older save's words count, with the one that's arriving, and a refused one is apart" {
  set_time_limit(120s)
  tab = open_field("1")
  write_save(tab, old_save)
  tab.visit("/?field=8")
  expect spellings(tab)[1] == "RAPT" and word_count(tab) == "Words found: 3 of 10"
  expect found_words(tab) == "PARK RAPT WILT" and in_book(tab, ".strays") == "ABETED"

  // Opening it wasn't a move.
  expect read_save(tab) == old_save.replace(`"ABETED"`, `"ABETED","RAPT"`)
  expect tab.is_disabled("Undo")
  click_squares(tab, "A5")
  tab.reload()
  expect spellings(tab)[1] != "RAPT" and found_words(tab) == "PARK RAPT WILT"
  tab.click("Fields")
  expect tab.is_visible("Dapple, 2 stars")
}
