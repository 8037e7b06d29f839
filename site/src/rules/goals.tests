import ./puzzle
import ./sketch { sketched }

fn met(sketch: Str, town_windows: Int) -> List<Goal> {
  goals_met(puzzle.readings(sketched(sketch)), town_windows)
}

expect met(`>SUN/ ....# ....T ....A >H..\`, 6) == []
expect met(`>SUN\ ....# ....T ....A >H..\`, 6) == [:one_word]
expect met(`>SUN\ ....# ....T ....A >H../`, 7) == [:one_word, :every_beam]
expect met(`>SUN\ ....# ....T ....A >H../`, 6) == [:one_word, :every_beam, :every_window]
expect met(`>SUN/ ....# ....T ....A >CHE/`, 9) == [:one_word, :every_window]

test "a word that two beams bring counts toward the stars once" {
  twins = `>SUN# ....N ....U ....S ....^`
  expect met(twins, 6) == [:one_word]
  expect met(twins, 3) == [:one_word, :every_window]
}

test "a beam that arrives without a word, or loops with one, keeps back a star" {
  expect met(`>SUN# ....U ....N ....S ....^`, 6) == [:one_word]
  expect met(`>SUN# ..... />\.. N.S.. \U/..`, 6) == [:one_word]
}

test "a win takes every beam as well as every window" {
  both = puzzle.readings(sketched(`>SUN\ ....# ....T ....A >H../`))
  expect is_won(both, 6) and not is_won(both, 7)
  expect not is_won(puzzle.readings(sketched(`>SUN/ ....# ....T ....A >CHE/`)), 9)
}
