// The words that a field hides.
import ./beam { trace }
import ./field { Field, have_same_pieces }
import ./tower { delivers }
import ./ways { Way, all_ways, is_way, way_taken }

pub data Entry { word: Text, ways: List<Way> }

// Says that the entry has all the ways to its word and no others, and that there is one.
pub spec fn is_entry(field: Field, entry: Entry) -> Bool {
  not entry.ways.is_empty() and every way: Way {
    entry.ways.has(way) == (is_way(field, way) and way.word == entry.word)
  }
}

pub spec fn is_book(field: Field, book: [Entry]) -> Bool {
  (every sun in field.suns { field.board.at(sun.cell) == :sun })
    and (every entry in book { is_entry(field, entry) })
    and every way: Way {
      if is_way(field, way) {
        any entry in book { entry.word == way.word }
      }
    }
}

pub fn book_of(field: Field) -> List<Entry> {
  claim is_book(field, result)

  // Shortest first and then in alphabetical order, so no word is there twice.
  claim every i in 1..result.size {
    (result[i - 1].word.size, result[i - 1].word) < (result[i].word.size, result[i].word)
  }

  found = all_ways(field)
  spelled = Set.of(found.map(way => way.word)).keys().sorted_by(word => (word.size, word))
  book = spelled.map(word => Entry { word, ways: found.filter(way => way.word == word) })
  prove every way in found { spelled.has(way.word) }
  prove every word in spelled {
    any entry in book { entry.word == word }
  }

  book
}

// Whatever word a beam delivers, in whatever position, is in the book.
pub proof fn no_word_is_missing(start: Field, book: [Entry], position: Field, beam: Int) {
  require is_book(start, book) and have_same_pieces(position, start) and 0 <= beam < start.suns.size

  spec light = trace(position, position.suns[beam])
  claim if delivers(light) {
    any entry in book { entry.word == light.text() }
  }

  if delivers(light) {
    ways.each_delivery_is_a_way(position, beam)
    ways.a_way_suits_every_position(position, start, way_taken(position, beam))
  }
}

pub fn Entry.needs_a_spare(self) -> Bool {
  @ways.all(way => way.steps.any(step => step.filling.spare is not none))
}

// A spare counts as a pane.
pub fn Entry.crosses_a_pane_twice(self) -> Bool { @ways.all(way => repeats_a_pane(way)) }

fn repeats_a_pane(way: Way) -> Bool {
  any i in 0..way.steps.size {
    way.steps[i].filling.letter is not none
      and any j in 0..i { way.steps[j].ray.cell == way.steps[i].ray.cell }
  }
}
