// The open clue to one of the book's words.
import icons { Icon }

import ../game
import ../guide { Clue }
import ./wording

// The book has just closed, so the focus would otherwise go back to the count.
pub fn bring_into_view() {
  Window.focus(if guide.directions is none { "next-clue" } else { "clue" })
}

pub view ClueView() {
  Clue { word, stage } = guide.clue else return

  <section id="clue" class="clue" tabindex="-1" aria-label="Clue" aria-describedby="clue-text">
    <p id="clue-text" role="status">
      if guide.directions is some(directions) {
        <span class="says">{wording.way(word, directions, game.field)}</span>
        <span class="sr-only">{wording.tilts(directions)}</span>
      } else if stage == :word {
        <span class="says">"The word is {word}."</span>
      } else {
        <span class="says">"It has {word.size} letters, and starts with {word[..1]}."</span>
      }
    </p>
    if stage != :way {
      <button
        id="next-clue"
        class="small"
        aria-describedby="clue-text"
        on.click={guide.ask_about(word)}
      >
        "Next clue"
      </button>
    }
    <button class="ghost icon" aria-label="Dismiss the clue" on.click={guide.close()}>
      <Icon name={icons.x}/>
    </button>
  </section>
}
