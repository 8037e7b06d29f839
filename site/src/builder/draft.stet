// A field as its seed gives it. It's judged by the original words alone, so that mending the
// tower's words can't change it.
import ../rules/beam { shine }
import ../rules/field { Field, Move, Setting, swiveled }
import ../rules/words { is_original }

pub data Draft { origin: Field, setting: Setting, placements: List<Move> }

pub fn Draft.solved(self) -> Field { swiveled(@origin, @setting) }

// It starts dark, and every beam delivers a different word both without the spares and with them.
pub fn Draft.is_sound(self) -> Bool {
  solved = @solved()
  different_words(@origin) == 0
    and different_words(solved) == solved.suns.size
    and different_words(solved.after(@placements)) == solved.suns.size
}

fn different_words(field: Field) -> Int {
  arrivals = shine(field).filter(beam => beam.fate == :arrived).map(beam => beam.text())
  Set.of(arrivals.filter(text => is_original(text))).size
}
