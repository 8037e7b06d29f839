// The words that a field hides.
import ./field { Field }
import ./ways { Way, all_ways }

pub data Entry { word: Text, ways: List<Way> }

// Shortest first, and then in alphabetical order.
pub fn book_of(field: Field) -> List<Entry> {
  found = all_ways(field)
  Set.of(found.map(way => way.word))
    .keys()
    .sorted_by(word => (word.size, word))
    .map(word => Entry { word, ways: found.filter(way => way.word == word) })
}

pub fn Entry.needs_a_spare(self) -> Bool {
  @ways.all(way => way.steps.any(step => step.filling.spare is not none))
}

// A spare counts as a pane.
pub fn Entry.crosses_a_pane_twice(self) -> Bool { @ways.all(way => repeats_a_pane(way)) }

fn repeats_a_pane(way: Way) -> Bool {
  any i in 0..way.steps.size {
    way.steps[i].filling.letter is not none
      and any j in 0..i { way.steps[j].ray.cell == way.steps[i].ray.cell }
  }
}
