// How the hunt for this field's words stands.
import ./game
import ./rules/book as books

pub live book = books.book_of(game.puzzle.origin)
live words = @book.map(entry => entry.word)

pub live found = @words.filter(word => game.record.words.has(word))

// An older save can list words that the tower no longer accepts.
pub live strays = game.record.words.filter(word => not @words.has(word))
