import ./sketch { at, sketched }

// With both mirrors swiveled, the beams deliver SUN and HAT, and there's room for the E of HEAT.
fn dark() -> Field { sketched(`>SUN/ ....# ....T ....A >H..\`) }

const both_mirrors: Setting = [(at(4, 0), :falling), (at(4, 4), :rising)]
const place_e = Move.place(1, at(2, 4))

test "the town has as many windows as the longer words light" {
  puzzle = Puzzle.of(dark(), both_mirrors, [place_e]) else panic("it was refused")
  expect puzzle.windows == 9
  expect shine(puzzle.solved()).map(beam => beam.text()) == ["SUN", "HAT"]
  expect shine(puzzle.brightest()).map(beam => beam.text()) == ["SUN", "HEAT"]
}

test "a setting in which a beam goes astray is refused" {
  expect Puzzle.of(dark(), [(at(4, 4), :rising)], [place_e]) is none
}

test "a setting in which two beams bring the same word is refused" {
  twins = sketched(`>HAT/ ....# ....T ....A >H..\`)
  expect Puzzle.of(twins, both_mirrors, [place_e]) is none
}

test "spares that spoil a word, or add nothing, are refused" {
  expect Puzzle.of(dark(), both_mirrors, [:place(0, at(2, 4))]) is none
  expect Puzzle.of(dark(), both_mirrors, [:place(1, at(2, 2))]) is none
}

test "a field that starts with a word delivered is refused" {
  expect Puzzle.of(swiveled(dark(), [(at(4, 0), :falling)]), [(at(4, 4), :rising)], [place_e])
    is none
}

test "a field that starts with a spare out of the tray is refused" {
  expect Puzzle.of(dark().after([:place(each(0, 1), at(1, 2))]), both_mirrors, [place_e]) is none
}

test "placements that swivel a mirror or lift a spare are refused" {
  stray = each(Move.swivel(at(4, 0), :falling), Move.lift(0))
  expect Puzzle.of(dark(), both_mirrors, [place_e, stray]) is none
}

test "it's the start that has to be dark, and not the origin" {
  lit = swiveled(dark(), [(at(4, 0), :falling)])
  puzzle = Puzzle.of(lit, both_mirrors, [place_e], turns: [(at(4, 0), :rising)])
  expect puzzle?.origin == lit and puzzle?.start == dark()
  expect Puzzle.of(dark(), both_mirrors, [place_e], turns: [(at(4, 0), :falling)]) is none
}
