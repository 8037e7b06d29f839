import codec
import sha256

expect ["SUN", "BEAMS", "STOPPED", "HAPPIER", "SUNLIGHT"].all(word => is_word(word))
expect not ["", "A", "SU", "SNU", "sun", "SUN BEAM"].any(text => is_word(text))

fn refused_among(list: Str) -> List<Str> { list.words().list().filter(word => not is_word(word)) }

test "the words that players found missing are accepted" {
  expect refused_among("RAPT TRINE LADE SERE SPINET CARET SCAT SNOTTY RUCK PEATY LIMPLY GRIST")
    == []
  expect refused_among("QUESTION COMPANY POSSIBLE CONTROL BUSINESS LANGUAGE TOMORROW") == []
  expect refused_among("APP BLOG GEEK TONER COLOUR") == []
}

test "misspellings are refused, and their right spellings accepted" {
  wrong = """
    ABETED ABETING ABUTED ABUTING AVERED AVERING BEGETING EMITED EMITING OMITED OMITING
    DOPEYER DOPEYEST GOOEYER GOOEYEST
    """
  right = """
    ABETTED ABETTING ABUTTED ABUTTING AVERRED AVERRING EMITTED EMITTING OMITTED OMITTING
    DOPIER DOPIEST GOOIER GOOIEST
    """
  expect refused_among(wrong) == wrong.words().list() and refused_among(right) == []
}

const common_words: Str = embed "common_words.txt"

test "common words of seven and eight letters are accepted" {
  expect refused_among(common_words) == []
}

// These end like ABET, but aren't stressed on that syllable, or else can be spelled either way.
const undoubled_stems = """
  AUDIT BOTTOM BUDGET BUS CARPET COLLAR COMBAT COVET CREDIT DEBIT DEBUT EDIT ELICIT EVEN EXIT FACET
  FATHOM FERRET FIDGET FILLET FOCUS GALLOP GOSSIP HICCUP IRON KAYAK LIMIT MARKET MERIT MURMUR OPEN
  ORBIT ORPHAN PARROT PICKET PILOT PIVOT POCKET POSIT PROFIT RANSOM RIVET ROCKET SPIRIT SUGAR TARGET
  TICKET VISIT VOMIT WALLOP
  """

fn is_vowel(letter: u8) -> Bool { "AEIOU".has(letter) }

fn doubles_its_last_letter(stem: Str) -> Bool {
  [a, b, c] = stem.bytes[stem.size - 3..] else return false
  is_like_enter = stem.size > 4 and ["ER", "EN", "ON", "OR", "L"].any(end => stem.ends_with(end))
  not is_vowel(a)
    and is_vowel(b)
    and not "AEIOUWXY".has(c)
    and not is_like_enter
    and not undoubled_stems.words().list().has(stem)
}

// ABET gives ABETTED, CARRY gives CARRIED, and DOPEY gives DOPIER.
fn has_a_careless_ending(word: Str) -> Bool {
  ["ED", "ING", "EST"].any(ending => {
    stem = word.strip_suffix(ending) else return false
    if not is_word(stem) or is_word("{stem}E") or word == "DIGEST" { return false }
    keeps_its_y = stem.size > 4 and stem.ends_with("Y")
    doubles_its_last_letter(stem)
      or (keeps_its_y and ending == "ED" and not is_vowel(stem[stem.size - 2]))
      or (keeps_its_y and ending == "EST")
  })
}

test "no accepted word has its ending stuck on against the rules of spelling" {
  expect listed().filter(word => is_word(word) and has_a_careless_ending(word)) == []
}

fn listed() -> List<Str> {
  [everyday_text, other_text, added_text].flat_map(text => text.words().list())
}

test "every listed word can be spelled with panes, and is listed once" {
  for word in listed() {
    expect shortest <= word.size <= longest and word.bytes.all(letter => letter is 'A'..='Z')
  }

  expect Set.of(listed()).size == listed().size
}

test "the listed words that the tower turns away are just those in refused.txt" {
  expect listed().filter(word => not is_word(word)).sorted() == refused_text.words().list().sorted()
}

// The search for a field's words gives up on a beam as soon as this says no.
test "every beginning of every listed word is known as one" {
  for word in listed() {
    for size in 0..=word.size { expect can_begin_word(word[..size]) }
  }
}

expect not ["SNX", "AAA", "ZZZ", "SUNLIGHTS"].any(text => can_begin_word(text))

// A field whose solution had a refused word couldn't be won.
test "no everyday word is refused" { expect refused_among(everyday_text) == [] }

fn digest(list: [Str]) -> Text { codec.hex(sha256.sha256(list.join(" "))[..8]) }

// A change that leaves the pinned fields alone can still change some other day's.
test "the word lists, which every field is built from, stay as they are" {
  expect digest(everyday_text.words().list()) == "709d38650ea90a92"
  expect digest(other_text.words().list()) == "0f3987509d9218a6"
}

// Deleting one could move a field's start. After adding words, pin them here too.
test "a word that has been added stays in its list" {
  expect digest(added_text.words().list()[..12043]) == "8bc771d637c8d717"
}
