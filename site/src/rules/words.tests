import codec
import sha256

expect ["SUN", "BEAMS", "STOPPED", "HAPPIER", "SUNLIGHT"].all(word => is_word(word))
expect not ["", "A", "SU", "SNU", "sun", "SUN BEAM"].any(text => is_word(text))

fn refused_among(list: Str) -> List<Str> { list.words().list().filter(word => not is_word(word)) }

test "the words that players found missing are accepted" {
  expect refused_among("RAPT TRINE LADE SERE SPINET CARET SCAT SNOTTY RUCK PEATY LIMPLY GRIST")
    == []
  expect refused_among("QUESTION COMPANY POSSIBLE CONTROL BUSINESS LANGUAGE TOMORROW") == []
  expect refused_among("APP BLOG GEEK TONER COLOUR") == []
}

test "misspellings are refused, and their right spellings accepted" {
  wrong = """
    ABETED ABETING ABUTED ABUTING AVERED AVERING BEGETING EMITED EMITING OMITED OMITING
    DOPEYER DOPEYEST GOOEYER GOOEYEST
    """
  right = """
    ABETTED ABETTING ABUTTED ABUTTING AVERRED AVERRING EMITTED EMITTING OMITTED OMITTING
    DOPIER DOPIEST GOOIER GOOIEST
    """
  expect refused_among(wrong) == wrong.words().list() and refused_among(right) == []
}

test "every listed word can be spelled with panes, and is listed once" {
  for word in known {
    expect is_word(word) and word.bytes.all(letter => letter is 'A'..='Z')
  }

  expect known.size == everyday_text.words().list().size + other_text.words().list().size
}

fn digest(list: Str) -> Text { codec.hex(sha256.sha256(list.words().list().join(" "))[..8]) }

// A change that leaves the pinned fields alone can still change some other day's.
test "the word lists, which every field is built from, stay as they are" {
  expect digest(everyday_text) == "709d38650ea90a92"
  expect digest(other_text) == "0f3987509d9218a6"
}
