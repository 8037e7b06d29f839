// What the word hunt remembers about each field. It's saved apart from the progress, since a tab
// that's still running an older page would drop it from there with its next move.
import json { Json }

// Places are named by their ids.
pub type Logbook { helped: Map<Text, List<Text>> = Map(), medals: List<Text> = [] }
  claim every method { loses_nothing(old self, self) }

pub Logbook is Json { is_saved = true }

spec fn loses_nothing(was: Logbook, now: Logbook) -> Bool {
  every id: Text {
    (not was.has_medal(id) or now.has_medal(id))
      and every word: Text { not was.is_helped(id, word) or now.is_helped(id, word) }
  }
}

pub fn Logbook.new() -> Logbook { Logbook {} }

// Only the parts that can't be read are left out. Returns none if it isn't JSON at all.
pub fn Logbook.from_text(text: Str) -> Logbook? {
  save = json.parse(text) catch _ { return none }
  var helped = Map<Text, List<Text>>()
  for member in save.at("helped").as_object() else json.no_members {
    helped[member.name] = member.value.decode<List<Text>>() catch _ { [] }
  }

  Logbook { helped, medals: save.at("medals").decode<List<Text>>() catch _ { [] } }
}

pub fn Logbook.is_helped(self, id: Str, word: Str) -> Bool {
  @helped.get(id) is some(words) and words.has(word)
}

pub fn Logbook.has_medal(self, id: Str) -> Bool { @medals.has(id) }

// A word is helped if it's spelled out before it's found.
pub fn Logbook.note_help(edit self, id: Str, spelled_out: [Text], found: [Text]) {
  claim @medals == old @medals
  claim every place: Text {
    every word: Text {
      @is_helped(place, word)
        == ((old self).is_helped(place, word)
          or (place == id and spelled_out.has(word) and not found.has(word)))
    }
  }

  fresh = spelled_out.filter(word => not found.has(word) and not @is_helped(id, word))
  @helped.get_or_insert(id, []).extend(fresh)
}

// The medal is for having found every one of the field's words, with help or without.
pub fn Logbook.award(edit self, id: Str, words: [Text], found: [Text]) {
  claim @helped == old @helped
  claim every place: Text {
    @has_medal(place)
      == ((old self).has_medal(place) or (place == id and every word in words { found.has(word) }))
  }

  if words.all(word => found.has(word)) and not @has_medal(id) { @medals.push(id) }
}
