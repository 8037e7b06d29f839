// The town along the top of the page, and the figures that go with it.
import browser
import icons { Icon }

import ../game
import ../picture/town { Town }
import ../rules/goals { Goal }
import ./frames
import ./wording

const windows_per_second = 14.0

live shown_lit = min(game.windows_lit, game.puzzle.windows)
live tally = wording.tally(game.windows_lit, game.puzzle.windows)

fn animate(canvas: HTMLCanvasElement) {
  pen = canvas.get_context("2d") else return
  var lit = 0.0
  var before = await Window.next_frame()
  loop {
    now = await Window.next_frame()
    frame = frames.between(before, now)
    before = now
    step = windows_per_second * frame.seconds
    lit += (F64(@shown_lit) - lit).clamp(-step, step)
    Town { windows: game.puzzle.windows, lit, is_celebrating: game.is_won }.draw(pen, frame.clock)
  }
}

pub view TownView() {
  <canvas
    id="town"
    role="img"
    aria-label="{game.place.town()}, with {@tally}"
    on.mount={await animate(element)}
  ></canvas>
}

pub view Score() {
  <section class="score" aria-label="Score">
    <p class="tally" role="status">{@tally}</p>
    <div class="meter"><div style.width="{100 * @shown_lit / game.puzzle.windows}%"></div></div>
    <ul class="goals">
      for goal in Goal.all {
        is_met = game.goals_met.has(goal)
        <li class.met={is_met} aria-label="{goal.label}: {if is_met { "done" } else { "to do" }}">
          <Icon name={icons.star}/>
          {goal.label}
        </li>
      }
    </ul>
  </section>
}
