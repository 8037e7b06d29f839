import ../rules/puzzle { readings }
import ../rules/sketch { sketched }

fn outcomes(sketch: Str) -> List<Text> {
  readings(sketched(sketch)).map(reading => outcome(reading))
}

expect outcomes(`/>\ N#S \U/`) == ["Loops forever"]
expect outcomes(`>N\ ..S #U/`) == ["Not a word the tower knows"]
expect outcomes(`>ABC\ ....D ....E #HGF/ .....`) == ["Not a word the tower knows"]
expect outcomes(`>ABC\ ....D ....E ....F #IHG/`) == ["Too long for the tower"]
expect outcomes(`>SUN# ....N ....U ....S ....^`) == ["Lights 3 windows", "Already delivered"]

expect outcomes(`>EMI\ ....T ....T #.DE/ .....`) == ["Lights 21 windows"]
expect outcomes(`>QUE\ ....S ....T #NOI/ .....`) == ["Lights 28 windows"]
expect outcomes(`>EMI\ ....T ..... #.DE/ .....`) == ["Not a word the tower knows"]

expect tally(12, 12) == "12 of 12 windows lit"
expect tally(16, 12) == "12 of 12 windows lit, and light for 4 more"
