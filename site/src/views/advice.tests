import ../places { Place }
import ../rules/sketch { at, sketched }

test "a word that no spare lengthens is said to need none" {
  built = Place.stop(20).puzzle()
  expect hint_text(built, 2, :spare, built.start) == "RENEW needs no spare."
}

test "a hint names the spares that would spoil its word, and allows for one that lengthens it" {
  built = Place.stop(1).puzzle()
  (n, l) = (0, 1)
  dashes = "Dashes mark the mirrors to turn."
  cases: List<(List<Move>, Text)> = [
    ([:place(l, at(0, 3))], "Try WIT. {dashes}"),
    ([:place(l, at(3, 0))], "Try WIT. {dashes} Your spare then makes it longer."),
    ([:place(n, at(3, 0))], "Try WIT. {dashes} Then take the spare N out of the beam."),
  ]

  for (moves, text) in cases {
    expect hint_text(built, 0, :word, built.start.after(moves)) == text
  }
}

expect with_unlocking("Turn A1.", []) == "Turn A1."
expect with_unlocking("Turn A1.", [0, 1, 3]) == "Turn A1. Unlock beams 1, 2 and 4 first."

test "when the spares trade places, each sentence starts where the last one left off" {
  (west, east) = (at(1, 0), at(3, 0))
  start = sketched(">.E.# ,,,,, ,,,,, ,,,,, ,,,,,", spares: "TN")
  carries: List<Move> = [:lift(1), :place(0, west), :place(1, east)]
  swapped = start.after([:place(0, east), :place(1, west)])
  expect way("TEN", Directions { beam: 0, turns: [], carries }, swapped, Locks())
    == "Beam 1 can bring TEN. The N on B1 must come out. Move the T from D1 to B1. Move the N from the tray to D1."
}
