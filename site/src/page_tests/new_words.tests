// Words that the tower has learned since its fields were made.
import test_tabs { css }

import ../rules/samples { place_named }
import ./helpers/playing { click_squares, open_field, solve, square }
import ./helpers/reading { found_words, outcomes, spellings, tally }
import ./helpers/saving { write_save }

with test_tabs

test "RAPT lights field 8, and earns a star" {
  tab = open_field("8")
  click_squares(tab, "A5 A5")
  expect spellings(tab)[1] == "RAPT" and outcomes(tab)[1] == "Lights 6 windows"
  expect tally(tab) == "6 of 20 windows lit" and tab.texts(css(".met")) == ["One word"]
}

test "SPINET lights field 13" {
  set_time_limit(120s)
  tab = open_field("13")
  click_squares(tab, "A3 A3 A3 E1 E1 E3 E3 G5")
  tab.drag("Spare T", square("F5"))
  expect spellings(tab)[..2] == ["SPINET", "GIVE"]
  expect outcomes(tab)[..2] == ["Lights 15 windows", "Lights 6 windows"]
  expect tally(tab) == "21 of 35 windows lit"
}

test "RUCK lights a daily field, whose old solution still lights it all" {
  set_time_limit(120s)
  tab = open_field("2027-01-08")
  expect tally(tab) == "0 of 40 windows lit"
  click_squares(tab, "E7")
  expect spellings(tab)[2] == "RUCK" and outcomes(tab)[2] == "Lights 6 windows"
  tab.click("Start over")
  solve(tab, place_named("2027-01-08"))
  expect spellings(tab) == ["STRUCK", "IGNITE", "SWORD"] and tally(tab) == "40 of 40 windows lit"
}

test "a save from before RAPT was a word keeps its position, its stars and its words" {
  tab = open_field("8")
  write_save(
    tab,
    `{"records":{"8":{"letters":"RWAKITTLPTAS","moves":[{"swivel":[{"column":0,"row":4},"falling"]}],"stars":2,"words":["PARK","WILT"]}},"last_played":"8"}`,
  )
  tab.reload()
  expect spellings(tab)[1] == "RAPT" and outcomes(tab)[1] == "Lights 6 windows"
  expect found_words(tab) == "PARK RAPT WILT"
  tab.click("Fields")
  expect tab.is_visible("Dapple, 2 stars")
}

// With G7 as its seed has it, this field would start with the added word MEW delivered.
const moved = "2033-04-30"

test "a field that an added word would light starts dark, a click from there, and can be won" {
  set_time_limit(120s)
  tab = open_field(moved)
  expect tally(tab) == "0 of 26 windows lit" and tab.is_disabled("Start over")
  tab.right_click(square("G7"))
  tab.reload()
  expect spellings(tab)[2] == "MEW" and tally(tab) == "3 of 26 windows lit"
  tab.click("Start over")
  expect tally(tab) == "0 of 26 windows lit"
  solve(tab, place_named(moved))
  expect spellings(tab) == ["KNEEL", "BOMB", "MEANT"] and tab.is_visible(css(".victory"))
}

test "a save that won a field before its start moved still wins it" {
  set_time_limit(120s)

  // G7 is right as it was, so the save doesn't mention it.
  swivels = [
    (8, 0, "upright"), (2, 2, "rising"), (4, 2, "rising"), (6, 2, "falling"),
    (0, 4, "level"), (6, 4, "upright"), (0, 6, "upright"), (2, 6, "level"),
    (2, 8, "level"), (4, 8, "rising"), (6, 8, "level"), (8, 8, "falling"),
  ].map(((column, row, tilt)) => "\{\"swivel\":[\{\"column\":{column},\"row\":{row}},\"{tilt}\"]}")
  save = `{"records":{"2033-04-30":{"letters":"KSLOEPETAMLWOLBLSMELEOOBE","moves":[`
    + swivels.join(",")
    + `,{"place":[0,{"column":5,"row":2}]},{"place":[1,{"column":4,"row":1}]}],`
    + `"stars":3,"words":["KNEEL","BOMB","MEANT"]}}}`

  tab = open_field(moved)
  write_save(tab, save)
  tab.reload()
  expect spellings(tab) == ["KNEEL", "BOMB", "MEANT"] and tab.is_visible(css(".victory"))
  expect found_words(tab) == "BOMB KNEEL MEANT"
}
