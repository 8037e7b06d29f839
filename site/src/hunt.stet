// How the hunt for this field's words stands.
import storage
import widgets/toasts

import ./game
import ./logbook { Logbook }
import ./rules/book as books

live saved = storage.slot("logbook", Logbook(), from_text: Logbook.from_text)
pub live logbook = @saved.value

pub live book = books.book_of(game.puzzle.origin)
live words = @book.map(entry => entry.word)

pub live found = @words.filter(word => game.record.words.has(word))
pub live helped = @words.filter(word => @logbook.is_helped(game.place.id(), word))

// An older save can list words that the tower no longer accepts.
pub live strays = game.record.words.filter(word => not @words.has(word))

pub live has_medal = @logbook.has_medal(game.place.id())
live is_medal_due = @found.size == @book.size and not @has_medal

// An older save can have every word as the field opens.
task celebrate {
  restart on game.place, @is_medal_due

  if not @is_medal_due { return }
  award_medal()
  toasts.show("Every word found! {game.place.town()}'s medal is yours.", kind: :success)
}

fn award_medal() {
  (id, all, known) = (game.place.id(), @words, @found)
  @saved.change(it => it.award(id, all, known))
}

pub fn note_help(spelled_out: List<Text>) {
  (id, known) = (game.place.id(), game.record.words)
  if spelled_out.all(word => known.has(word)) { return }
  @saved.change(it => it.note_help(id, spelled_out, known))
}
