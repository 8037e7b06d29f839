import ./beam { shine }
import ./sketch { sketched }

fn outcomes(sketch: Str) -> List<(Verdict, Int)> {
  read(shine(sketched(sketch))).map(reading => (reading.verdict, reading.windows))
}

expect [3, 4, 5, 6, 7, 8].map(length => windows_for(length)) == [3, 6, 10, 15, 21, 28]

test "only a word that reaches the tower earns anything" {
  expect outcomes(`>S\ ..U #N/`) == [(:accepted, 3)]
  expect outcomes(`>N\ ..S #U/`) == [(:not_a_word, 0)]
  expect outcomes(`>S\ #.U .N/`) == [(:escaped, 0)]
  expect outcomes(`/>\ N#S \U/`) == [(:looped, 0)]
  expect outcomes(`>.# ... ...`) == [(:not_a_word, 0)]
}

test "a word that two beams bring counts once" {
  expect outcomes(`>SUN# ....N ....U ....S ....^`) == [(:accepted, 3), (:repeated, 0)]
}

test "a word that went astray doesn't stop another beam from bringing it" {
  expect outcomes(`>SUN. >SUN# ..... ..... .....`) == [(:escaped, 0), (:accepted, 3)]
}

test "the windows of different words add up" {
  expect windows_lit(read(shine(sketched(`>SUN# ....T ....A ..... >HE./`)))) == 9
}

test "the accepted words leave out a repeat, a word that went astray and a jumble" {
  readings = read(shine(sketched(`>HEN. >NSU\ >SUN# >SUN/ .....`)))
  expect readings.map(reading => reading.verdict) == [:escaped, :not_a_word, :accepted, :repeated]
  expect accepted_words(readings) == ["SUN"]
}
