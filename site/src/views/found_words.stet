// How many of the field's words have been found. It opens the word book.
import icons { Icon }

import ../hunt
import ./wording

pub live count = wording.word_count(hunt.found.size, hunt.book.size, hunt.found.count(word => hunt.helped.has(word)))

pub view FoundWords(on.open) {
  <div class="hunt">
    <button aria-haspopup="dialog" on.click={on.open()}>
      <Icon name={icons.book_open}/>{@count}
    </button>
  </div>
}
