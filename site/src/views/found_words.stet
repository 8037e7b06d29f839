// How many of the field's words have been found. It opens the word book.
import icons { Icon }

import ../hunt

pub live count = "Words found: {hunt.found.size} of {hunt.book.size}"

pub view FoundWords(on.open) {
  <div class="hunt">
    <button aria-haspopup="dialog" on.click={on.open()}>
      <Icon name={icons.book_open}/>{@count}
    </button>
  </div>
}
