// What shows once all three goals are met.
import icons { Icon }

import ../game

pub view Victory(on.browse) {
  <section class="victory" role="status">
    <strong>"{game.place.town()} is aglow!"</strong>
    if game.place.next() is some(next) {
      <a class="button primary" href="?field={next.id()}">
        "Next field" <Icon name={icons.arrow_right}/>
      </a>
    } else {
      <button class="primary" on.click={on.browse()}>"More fields"</button>
    }
  </section>
}
