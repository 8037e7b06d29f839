import ../places { Place }
import ./puzzle { swiveled }

test "turning just the marked mirrors delivers the word that the hint names" {
  built = Place.stop(each(1, 6, 11, 15, 20)).puzzle()
  for beam in 0..built.start.suns.size {
    field = swiveled(built.start, mirrors_to_turn(built, beam, built.start))
    beams = shine(field)
    expect beams[beam].fate == :arrived
    expect hint_text(built, beam, :word).starts_with("Try {beams[beam].text()}.")
    expect mirrors_to_turn(built, beam, field) == []
  }
}

expect hint_text(Place.stop(20).puzzle(), 2, :spare) == "RENEW needs no spare."
