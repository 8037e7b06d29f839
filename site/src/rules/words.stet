// The built-in words, in capitals.

const everyday_text: Str = embed "words/everyday.txt"
const other_text: Str = embed "words/other.txt"

pub const shortest = 3
pub const longest = 8

// Fields are built only around these, so that nobody has to know a rare word to finish one. The
// list at each index has the words of that length.
pub const everyday: List<List<Text>> =
  List.filled_by(longest + 1, length => of_length(everyday_text, length))

const known: Set<Text> = all_known()

fn of_length(text: Str, length: Int) -> List<Text> {
  var found = List<Text>()
  for word in text.words() {
    if word.size == length { found.push(word) }
  }

  found
}

fn all_known() -> Set<Text> {
  var found = Set<Text>()
  for word in everyday_text.words() { found.add(word) }
  for word in other_text.words() { found.add(word) }

  found
}

pub fn is_word(text: Str) -> Bool { shortest <= text.size <= longest and known.has(text) }

// Fields are built with these words in mind, so they can never change.
pub fn is_original(text: Str) -> Bool { known.has(text) }
