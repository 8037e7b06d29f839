// The built-in words, in capitals.

// Every field is built from these two lists, so they can never change.
const everyday_text: Str = embed "words/everyday.txt"
const other_text: Str = embed "words/other.txt"

// The tower's words are mended here. A new word goes at the end of added.txt. To take any word out,
// even an added one, leave it where it is and put it in refused.txt.
const added_text: Str = embed "words/added.txt"
const refused_text: Str = embed "words/refused.txt"

pub const shortest = 3
pub const longest = 8

// Fields are built only around these, so that nobody has to know a rare word to finish one. The
// list at each index has the words of that length.
pub const everyday: List<List<Text>> =
  List.filled_by(longest + 1, length => of_length(everyday_text, length))

// The words are in alphabetical order, so that one can be looked up by its beginning.
type WordList { words: List<Text> }
  claim @words.is_sorted()

const original: WordList = words_in([everyday_text, other_text])
const added: WordList = words_in([added_text])
const refused: WordList = words_in([refused_text])

fn of_length(text: Str, length: Int) -> List<Text> {
  var found = List<Text>()
  for word in text.words() {
    if word.size == length { found.push(word) }
  }

  found
}

fn words_in(texts: [Str]) -> WordList {
  var found = List<Text>()
  for text in texts {
    for word in text.words() { found.push(word) }
  }

  WordList { words: found.sorted() }
}

// The first word that doesn't come before this text.
fn WordList.look_up(self, text: Str) -> Str? {
  try @words.get(@words.partition_point(word => word < text))
}

// Whether the tower accepts it.
pub fn is_word(text: Str) -> Bool {
  shortest <= text.size <= longest and is_listed(text) and refused.look_up(text) != text
}

// Whether the tower accepts it, or ever has.
pub fn is_listed(text: Str) -> Bool { is_original(text) or added.look_up(text) == text }

// Whether the tower accepted it before any mending. These are the only words that a draft knows.
pub fn is_original(text: Str) -> Bool { original.look_up(text) == text }

// Whether more letters could still make it a word that the tower accepts, or ever has.
pub fn can_begin_word(text: Str) -> Bool {
  original.has_beginning(text) or added.has_beginning(text)
}

fn WordList.has_beginning(self, text: Str) -> Bool {
  @look_up(text) is some(word) and word.starts_with(text)
}

pub proof fn no_word_is_given_up_on(word: Str, text: Str) {
  require is_word(word) and word.starts_with(text)
  claim can_begin_word(text)

  if is_original(word) {
    a_beginning_is_found(original, word, text)
  } else {
    a_beginning_is_found(added, word, text)
  }
}

proof fn a_beginning_is_found(list: WordList, word: Str, text: Str) {
  require list.look_up(word) == word and word.starts_with(text)
  claim list.has_beginning(text)
}
