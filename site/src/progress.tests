import ./rules/sketch { at, sketched }

const deliver_sun = Move.swivel(at(4, 0), :falling)
const deliver_hat = Move.swivel(at(4, 4), :rising)
const make_heat = Move.place(1, at(2, 4))

fn sun_and_hat() -> Puzzle {
  start = sketched(`>SUN/ ....# ....T ....A >H..\`)
  Puzzle.of(start, [(at(4, 0), :falling), (at(4, 4), :rising)], [make_heat])
    else panic("it was refused")
}

test "a record keeps the most stars that it has had, and each word once" {
  puzzle = sun_and_hat()
  steps: List<(List<Move>, Int, Text)> = [
    ([], 0, ""),
    ([deliver_hat], 1, "HAT"),
    ([deliver_sun], 1, "HAT SUN"),
    ([deliver_hat, :place(0, at(2, 4))], 1, "HAT SUN"),
    ([deliver_sun, deliver_hat], 2, "HAT SUN"),
    ([deliver_sun, deliver_hat, make_heat], 3, "HAT SUN HEAT"),
    ([], 3, "HAT SUN HEAT"),
  ]

  var progress = Progress {}
  for (moves, stars, words) in steps {
    progress.note("1", puzzle, puzzle.start.after(moves))
    record = progress.record("1", puzzle)
    expect record.stars == stars and record.words.join(" ") == words and record.moves == moves
  }
}

test "a save from a version with another kind of move keeps its stars, words and last field" {
  text = `{"records":{"7":{"letters":"SUNTAH","moves":[{"polish":0}],"stars":2,"words":["HAT"]}},"last_played":"7"}`
  progress = Progress.from_text(text) else panic("it wasn't read")
  expect progress.record("7", sun_and_hat())
    == Record { letters: "SUNTAH", stars: 2, words: ["HAT"] }
  expect progress.last_played == "7"
}

test "a field whose start has moved opens there, unless it has a saved position" {
  was = sun_and_hat()
  now = Puzzle.of(was.origin, was.setting, was.placements, turns: [(at(4, 0), :level)])
    else panic("it was refused")
  var progress = Progress {}
  expect now.start != was.start and now.origin.after(progress.record("1", now).moves) == now.start

  position = was.start.after(each(List<Move>(), [deliver_hat], [deliver_sun, make_heat]))
  progress.note("1", each(was, now), position)
  expect now.origin.after(progress.record("1", now).moves) == position
}
