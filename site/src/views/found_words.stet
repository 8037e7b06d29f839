// How many of the field's words have been found. It opens the word book.
import icons { Icon }

import ../hunt
import ./wording

pub live count = wording.word_count(
  hunt.found.size,
  hunt.book.size,
  hunt.found.count(word => hunt.helped.has(word)),
)

pub view FoundWords(on.open) {
  <div class="hunt">
    <button aria-haspopup="dialog" on.click={on.open()}>
      <Icon name={icons.book_open}/>{@count}
    </button>
    if hunt.has_medal {
      <span class="medal" role="img" aria-label="Medal for finding every word">
        <Icon name={icons.medal}/>
      </span>
    }
  </div>
}
