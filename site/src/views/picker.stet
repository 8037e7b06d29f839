// The dialog for choosing a field.
import icons { Icon }
import locale
import widgets/dialog

import ../builder/plan { Plan }
import ../game
import ../hunt
import ../places { Place, stops_of }

pub view Picker(on.close) {
  var today = locale.local_date(Clock.now())

  <dialog.Dialog class="picker" aria-label="Choose a field" on.close={on.close()}>
    <header class="row">
      <h2>"Choose a field"</h2>
      <button class="ghost icon end" aria-label="Close" on.click={on.close()}>
        <Icon name={icons.x}/>
      </button>
    </header>
    if @today is some(date) {
      <section>
        <h3>"Today" <small>"New each day"</small></h3>
        <PlaceLink place={:daily(date)} on.choose={on.close()}/>
      </section>
    }
    for plan in Plan.all {
      <section>
        <h3>{plan.title} <small>"{plan.beams} beams, {plan.side} × {plan.side}"</small></h3>
        for stop in stops_of(plan) { <PlaceLink place={:stop(stop)} on.choose={on.close()}/> }
      </section>
    }
  </dialog.Dialog>
}

view PlaceLink(place: Place, on.choose) {
  live stars = game.progress.stars(place.id())
  live has_medal = hunt.logbook.has_medal(place.id())

  <a
    href="?field={place.id()}"
    class.complete={@stars == 3}
    aria-label="{place.town()}, {@stars.with_noun("star", "stars")}{if @has_medal { " and the medal" } else { "" }}"
    aria-current={if place == game.place { "page" }}
    on.click={on.choose()}
  >
    {place.town()}
    <span class="stars">
      <b>{"★".repeat(@stars)}</b>{"★".repeat(3 - @stars)}
      if @has_medal { <b class="medal"><Icon name={icons.medal}/></b> }
    </span>
  </a>
}
