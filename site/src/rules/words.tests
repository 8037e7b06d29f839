expect ["SUN", "BEAMS", "STOPPED", "HAPPIER", "SUNLIGHT"].all(word => is_word(word))
expect not ["", "A", "SU", "SNU", "sun", "SUN BEAM"].any(text => is_word(text))

test "every listed word can be spelled with panes, and is listed once" {
  for word in known {
    expect is_word(word) and word.bytes.all(letter => letter is 'A'..='Z')
  }

  expect known.size == everyday_text.words().list().size + other_text.words().list().size
}
