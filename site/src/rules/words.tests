import codec
import sha256

expect ["SUN", "BEAMS", "STOPPED", "HAPPIER", "SUNLIGHT"].all(word => is_word(word))
expect not ["", "A", "SU", "SNU", "sun", "SUN BEAM"].any(text => is_word(text))

test "every listed word can be spelled with panes, and is listed once" {
  for word in known {
    expect is_word(word) and word.bytes.all(letter => letter is 'A'..='Z')
  }

  expect known.size == everyday_text.words().list().size + other_text.words().list().size
}

fn digest(list: Str) -> Text { codec.hex(sha256.sha256(list.words().list().join(" "))[..8]) }

// A change that leaves the pinned fields alone can still change some other day's.
test "the word lists, which every field is built from, stay as they are" {
  expect digest(everyday_text) == "709d38650ea90a92"
  expect digest(other_text) == "0f3987509d9218a6"
}
