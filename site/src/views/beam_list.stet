// What each beam spells, and what the tower makes of it.
import icons { Icon }

import ../game
import ../guide
import ../picture/paint { Tint }
import ../player
import ../rules/locks { can_lock }
import ../rules/tower { Reading }
import ./advice
import ./wording

pub view BeamList() {
  <ol class="beams" aria-label="Beams" aria-live="polite">
    for i, reading in game.readings key i { <BeamRow beam={i} reading={reading}/> }
  </ol>
}

view BeamRow(beam: Int, reading: Reading) {
  <li
    class="beam tint-{Tint.all[beam].name}"
    class.accepted={reading.verdict == :accepted}
    aria-atomic="true"
  >
    <span class="sun">"{beam + 1}"</span>
    <div>
      <p class="spelling">
        for i, letter in reading.beam.letters key i { <span>"{Char(letter)}"</span> }
        if reading.beam.letters.is_empty() { <small>"No letters"</small> }
      </p>
      <p class="outcome">{wording.outcome(reading)}</p>
      if guide.bulbs.get(beam) is some(bulb) {
        <p class="hint">{advice.hint(game.puzzle, beam, bulb, game.field, game.locks)}</p>
      }
    </div>
    if can_lock(reading.beam) { <LockButton beam={beam}/> }
    <HintButton beam={beam}/>
  </li>
}

view LockButton(beam: Int) {
  live is_locked = game.locks.has(beam)
  live label = "{if @is_locked { "Unlock" } else { "Lock" }} beam {beam + 1}"

  <button
    class="ghost icon lock"
    class.shut={@is_locked}
    aria-label={@label}
    data-tip={@label}
    data-tip-side="top"
    on.click={player.press_padlock(beam)}
  >
    <Icon name={if @is_locked { icons.lock } else { icons.lock_open }}/>
  </button>
}

view HintButton(beam: Int) {
  live is_last = guide.bulbs.get(beam) == :showing(:spare)
  live label = "{if @is_last { "Hide the hint" } else { "Hint" }} for beam {beam + 1}"

  <button
    class="ghost icon bulb"
    aria-label={@label}
    data-tip={@label}
    data-tip-side="top"
    on.click={player.press_bulb(beam)}
  >
    <Icon name={if @is_last { icons.lightbulb_off } else { icons.lightbulb }}/>
  </button>
}
