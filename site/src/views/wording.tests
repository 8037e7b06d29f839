import ../rules/puzzle { readings }
import ../rules/sketch { at, sketched }

fn outcomes(sketch: Str) -> List<Text> {
  readings(sketched(sketch)).map(reading => outcome(reading))
}

expect outcomes(`/>\ N#S \U/`) == ["Loops forever"]
expect outcomes(`>N\ ..S #U/`) == ["Not a word the tower knows"]
expect outcomes(`>ABC\ ....D ....E #HGF/ .....`) == ["Not a word the tower knows"]
expect outcomes(`>ABC\ ....D ....E ....F #IHG/`) == ["Too long for the tower"]
expect outcomes(`>SUN# ....N ....U ....S ....^`) == ["Lights 3 windows", "Already delivered"]

expect outcomes(`>EMI\ ....T ....T #.DE/ .....`) == ["Lights 21 windows"]
expect outcomes(`>QUE\ ....S ....T #NOI/ .....`) == ["Lights 28 windows"]
expect outcomes(`>EMI\ ....T ..... #.DE/ .....`) == ["Not a word the tower knows"]

expect tally(12, 12) == "12 of 12 windows lit"
expect tally(16, 12) == "12 of 12 windows lit, and light for 4 more"

expect with_unlocking("Turn A1.", []) == "Turn A1."
expect with_unlocking("Turn A1.", [0, 1, 3]) == "Turn A1. Unlock beams 1, 2 and 4 first."

test "when the spares trade places, each sentence starts where the last one left off" {
  (west, east) = (at(1, 0), at(3, 0))
  start = sketched(">.E.# ,,,,, ,,,,, ,,,,, ,,,,,", spares: "TN")
  carries: List<Move> = [:lift(1), :place(0, west), :place(1, east)]
  swapped = start.after([:place(0, east), :place(1, west)])
  expect way("TEN", Directions { beam: 0, turns: [], carries }, swapped, Locks())
    == "Beam 1 can bring TEN. The N on B1 must come out. Move the T from D1 to B1. Move the N from the tray to D1."
}
