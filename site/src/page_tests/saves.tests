// What's saved, and what becomes of a save that's damaged or can't be written.
import json { Json }
import test_tabs

import ../progress { Record }
import ./helpers/playing { click_squares, deliver_rag, deliver_wit, open_field, square }
import ./helpers/reading { found_words, in_book, spellings, tally, word_count }
import ./helpers/saving { read_save, write_save }

with test_tabs

test "the mirrors, the spares and the words found outlast a reload" {
  tab = open_field("1")
  deliver_rag(tab)
  tab.drag("Spare N", square("A4"))
  tab.reload()
  expect spellings(tab) == ["WW", "RANG"] and tally(tab) == "6 of 12 windows lit"
  expect found_words(tab) == "RAG RANG"
}

test "the game can be played when nothing can be saved" {
  tab = open_field("1")
  tab.set_storage_full(true)
  deliver_rag(tab)
  expect spellings(tab) == ["WW", "RAG"]
}

test "moves that couldn't be saved over older ones are saved once there's room" {
  tab = open_field("1")
  deliver_wit(tab)
  tab.set_storage_full(true)
  deliver_rag(tab)
  for button in ["Undo", "Redo"] { tab.click(button) }

  tab.set_storage_full(false)
  click_squares(tab, "A1")
  tab.reload()
  expect spellings(tab) == ["WIT", "RAG"]
}

test "a save that's damaged, or is of another field, is left aside" {
  other =
    `{"records":{"1":{"letters":"XYZ","moves":[{"swivel":[{"column":4,"row":2},"upright"]}]}}}`
  tab = open_field("1")
  write_save(tab, other.replace("XYZ", "TIGWAR"))
  expect spellings(tab) == ["WIIW", "RA"]
  write_save(tab, each(other, "\{nonsense"))
  tab.reload()
  expect spellings(tab) == ["WW", "RA"]
}

data Stored is Json { records: Map<Text, Record> = Map(), last_played: Text = "" }

test "play on one field keeps what's saved for all the others" {
  var others = Stored {}
  for number in 2..=20 {
    for id in ["{number}", "2027-01-{number.zero_pad(2)}"] {
      others.records[id] = Record {
        letters: id,
        moves: [:lift(0)],
        stars: number % 4,
        words: ["SUN"],
      }
    }
  }

  tab = open_field("1")
  write_save(tab, json.encode(others))
  deliver_rag(tab)
  for button in ["Undo", "Redo", "Start over", "Mute"] { tab.click(button) }

  var stored = json.decode<Stored>(read_save(tab) else "")
  expect stored.records.swap_remove("1") == Record { letters: "TIGWAR", stars: 1, words: ["RAG"] }
  expect stored.records == others.records
}

test "a field that has been rebuilt with other letters keeps its stars, but not its words" {
  tab = open_field("1")
  write_save(tab, `{"records":{"1":{"letters":"XYZ","stars":3,"words":["SUN"]}}}`)
  for _ in 0..2 {
    expect word_count(tab) == "Words found: 0 of 10" and in_book(tab, ".strays") == ""
    tab.click("Fields")
    tab.click("Firstlight, 3 stars")
    click_squares(tab, "A1")
  }
}

test "one damaged record doesn't cost the other fields their stars" {
  tab = open_field("1")
  damaged = `{"records":{"2":{"stars":3},"3":{"stars":4}}}`
  write_save(tab, damaged)
  tab.reload()
  click_squares(tab, "A1")
  tab.click("Fields")
  expect tab.is_visible("Wick End, 3 stars") and tab.is_visible("Glimmer, 0 stars")
  expect tab.stored(:local, "progress.replaced") == damaged
}

test "whichever part of a save is damaged, that part alone is lost" {
  set_time_limit(120s)
  kept = Record { letters: "KEPT", moves: [:lift(0)], stars: 3, words: ["SUN"] }
  hit = Record { letters: "HIT", moves: [:lift(1)], stars: 2, words: ["HAT"] }
  whole = with_records([kept, hit, kept])
  parts_and_remains: List<(Text, Stored)> = [
    (`"letters":"HIT"`, with_records([kept, Record { ..hit, letters: "" }, kept])),
    (`"moves":` + json.encode(hit.moves), with_records([kept, Record { ..hit, moves: [] }, kept])),
    (`"stars":2`, with_records([kept, Record { ..hit, stars: 0 }, kept])),
    (`"words":["HAT"]`, with_records([kept, Record { ..hit, words: [] }, kept])),
    (`"3":` + json.encode(hit), with_records([kept, Record {}, kept])),
    (`"last_played":"1"`, whole),
    (`"records":` + json.encode(whole.records), with_records([])),
  ]

  tab = open_field("1")
  for (part, remains) in parts_and_remains {
    for junk in ["-1", "1e99", "true", `[{"polish":[0]}]`] {
      damaged = json.encode(whole).replace(part, "{part.cut(':').0}:{junk}")
      expect json.try_decode<Stored>(damaged) is none
      write_save(tab, damaged)
      click_squares(tab, "A1")

      var stored = json.decode<Stored>(read_save(tab) else "")
      expect stored.records.swap_remove("1") is not none
      expect stored == remains
    }
  }
}

// The records are those of field 2 and onward.
fn with_records(list: [Record]) -> Stored {
  var stored = Stored { last_played: "1" }
  for i, found in list { stored.records["{i + 2}"] = found }

  stored
}
