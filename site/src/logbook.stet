// What the word hunt remembers about each field. It's saved apart from the progress, since a tab
// that's still running an older page would drop it from there with its next move.
import json { Json }

// Places are named by their ids.
pub type Logbook { helped: Map<Text, List<Text>> = Map() }
  claim every method { loses_nothing(old self, self) }

pub Logbook is Json { is_saved = true }

spec fn loses_nothing(was: Logbook, now: Logbook) -> Bool {
  every id: Text {
    every word: Text { not was.is_helped(id, word) or now.is_helped(id, word) }
  }
}

pub fn Logbook.new() -> Logbook { Logbook {} }

// Only the parts that can't be read are left out. Returns none if it isn't JSON at all.
pub fn Logbook.from_text(text: Str) -> Logbook? {
  save = json.parse(text) catch _ { return none }
  var helped = Map<Text, List<Text>>()
  for member in save.at("helped").as_object() else json.no_members {
    helped[member.name] = member.value.decode<List<Text>>() catch _ { [] }
  }

  Logbook { helped }
}

pub fn Logbook.is_helped(self, id: Str, word: Str) -> Bool {
  @helped.get(id) is some(words) and words.has(word)
}

// A word is helped if it's spelled out before it's found.
pub fn Logbook.note_help(edit self, id: Str, spelled_out: [Text], found: [Text]) {
  claim every place: Text {
    every word: Text {
      @is_helped(place, word)
        == ((old self).is_helped(place, word)
          or (place == id and spelled_out.has(word) and not found.has(word)))
    }
  }

  var words: List<Text> = @helped.get(id) else []
  for word in spelled_out {
    if not found.has(word) and not words.has(word) { words.push(word) }
  }

  @helped[id] = words
}
