// The dialog that lists the field's words.
import icons { Icon }
import widgets/dialog

import ../game
import ../hunt
import ../rules/book { Entry }
import ./clue_view
import ./found_words

pub view WordBook(on.close) {
  <dialog.Dialog class="book" aria-label="Word book" on.close={on.close()}>
    <header>
      <hgroup>
        <h2>"{game.place.town()}'s word book"</h2>
        <p>{found_words.count}</p>
      </hgroup>
      <button class="ghost icon" aria-label="Close" on.click={on.close()}>
        <Icon name={icons.x}/>
      </button>
    </header>
    <ol>
      for i, entry in hunt.book key i {
        <WordRow number={i + 1} entry={entry} on.ask={on.close()}/>
      }
    </ol>
    if not hunt.strays.is_empty() {
      <h3>"Saved, but not among this field's words"</h3>
      <p class="strays">{hunt.strays.join(", ")}</p>
    }
  </dialog.Dialog>
}

view WordRow(number: Int, entry: Entry, on.ask) {
  live is_found = hunt.found.has(entry.word)
  live is_helped = hunt.helped.has(entry.word)

  <li class.found={@is_found} class.helped={@is_helped}>
    <div>
      if @is_found {
        <span class="word">{entry.word}</span>
        if @is_helped { <small class="tag with-help">"with help"</small> }
      } else if @is_helped {
        <span class="word">{entry.word}</span>
        <span class="sr-only">"not found"</span>
      } else {
        <span class="word blanks" role="img" aria-label="{entry.word.size} letters, not found">
          {"_".repeat(entry.word.size)}
        </span>
      }
      if entry.needs_a_spare() { <small class="tag">"needs a spare"</small> }
      if entry.crosses_a_pane_twice() { <small class="tag">"crosses a pane twice"</small> }
    </div>
    if not @is_found {
      <button
        class="ghost small"
        aria-label="Clue for word {number}"
        on.click={
          clue_view.ask_about(entry.word)
          on.ask()
        }
      >
        "Clue"
      </button>
    }
  </li>
}
