// A line of advice that walks a newcomer through the first field.
import ../game

live advice = match game.goals_met.size {
  0 => "Click a mirror to swivel it. Steer a beam through the letters so that it reaches the tower spelling a word."
  1 => "That's a word, and the town is waking! Now bring the other beam in with a word of its own."
  else =>
    "Longer words light more windows. Put your spare panes in the beams to lengthen both words."
}

pub view Coach() {
  if game.place == :stop(1) { <p class="coach" role="status">{@advice}</p> }
}
