// How the hunt for this field's words stands.
import storage

import ./game
import ./logbook { Logbook }
import ./rules/book as books

live saved = storage.slot("logbook", Logbook(), from_text: Logbook.from_text)

pub live book = books.book_of(game.puzzle.origin)
live words = @book.map(entry => entry.word)

pub live found = @words.filter(word => game.record.words.has(word))
pub live helped = @words.filter(word => @saved.value.is_helped(game.place.id(), word))

// An older save can list words that the tower no longer accepts.
pub live strays = game.record.words.filter(word => not @words.has(word))

// Another tab may have found one of these words without this one hearing of it.
pub fn note_help(spelled_out: List<Text>) {
  game.catch_up()
  (id, known) = (game.place.id(), game.record.words)
  @saved.change(it => it.note_help(id, spelled_out, known))
}
