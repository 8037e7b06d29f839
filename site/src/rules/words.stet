// The built-in words, in capitals.

// Every field is built from these two lists, so they can never change.
const everyday_text: Str = embed "words/everyday.txt"
const other_text: Str = embed "words/other.txt"

// The tower's words are mended here. A new word goes at the end of added.txt. To take any word out,
// even an added one, leave it where it is and put it in refused.txt.
const added_text: Str = embed "words/added.txt"
const refused_text: Str = embed "words/refused.txt"

pub const shortest = 3
pub const longest = 8

// Fields are built only around these, so that nobody has to know a rare word to finish one. The
// list at each index has the words of that length.
pub const everyday: List<List<Text>> =
  List.filled_by(longest + 1, length => of_length(everyday_text, length))

// These are in alphabetical order, so that a word can be looked up by its beginning.
const original: List<Text> = words_in([everyday_text, other_text])
const added: List<Text> = words_in([added_text])
const refused: List<Text> = words_in([refused_text])

fn of_length(text: Str, length: Int) -> List<Text> {
  var found = List<Text>()
  for word in text.words() {
    if word.size == length { found.push(word) }
  }

  found
}

fn words_in(texts: [Str]) -> List<Text> {
  var found = List<Text>()
  for text in texts {
    for word in text.words() { found.push(word) }
  }

  found.sorted()
}

// The first word that doesn't come before this text.
fn look_up(list: [Text], text: Str) -> Str? {
  try list.get(list.partition_point(word => word < text))
}

// Whether the tower accepts it.
pub fn is_word(text: Str) -> Bool {
  shortest <= text.size <= longest and is_listed(text) and look_up(refused, text) != text
}

// Whether the tower accepts it, or ever has.
pub fn is_listed(text: Str) -> Bool { is_original(text) or look_up(added, text) == text }

// Whether the tower accepted it before any mending. These are the only words that a draft knows.
pub fn is_original(text: Str) -> Bool { look_up(original, text) == text }

// Whether more letters could still make it a word that the tower accepts, or ever has.
pub fn can_begin_word(text: Str) -> Bool {
  has_beginning(original, text) or has_beginning(added, text)
}

fn has_beginning(list: [Text], text: Str) -> Bool {
  look_up(list, text) is some(word) and word.starts_with(text)
}
