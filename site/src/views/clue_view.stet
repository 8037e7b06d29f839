// The open clue to one of the book's words.
import icons { Icon }

import ../game
import ../guide { Clue }
import ../player
import ./advice

// On a phone the book is opened from further down the page, and the focus would go back there.
pub fn ask_about(word: Str) {
  player.ask_for_clue(word)
  Window.focus(if guide.directions is none { "next-clue" } else { "clue" })
  Window.scroll_to("field")
  Window.scroll_into_view("clue")
}

pub view ClueView() {
  Clue { word, stage } = guide.clue else return

  <section id="clue" class="clue" tabindex="-1" aria-label="Clue" aria-describedby="clue-text">
    <p id="clue-text" role="status">
      if guide.directions is some(directions) {
        <span class="says">{advice.way(word, directions, game.field, game.locks)}</span>
        <span class="sr-only">{advice.tilts(directions)}</span>
      } else if stage == :word {
        <span class="says">{advice.whole_word(word)}</span>
      } else {
        <span class="says">{advice.first_letter(word)}</span>
      }
    </p>
    if stage != :way {
      <button id="next-clue" class="small" aria-describedby="clue-text" on.click={ask_about(word)}>
        "Next clue"
      </button>
    }
    <button class="ghost icon" aria-label="Dismiss the clue" on.click={guide.close()}>
      <Icon name={icons.x}/>
    </button>
  </section>
}
