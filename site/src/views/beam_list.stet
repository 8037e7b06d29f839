// What each beam spells, and what the tower makes of it.
import ../game
import ../picture/paint { Tint }
import ../rules/tower { Reading }
import ./wording

pub view BeamList() {
  <ol class="beams" aria-label="Beams" aria-live="polite">
    for i, reading in game.readings key i { <BeamRow index={i} reading={reading}/> }
  </ol>
}

view BeamRow(index: Int, reading: Reading) {
  <li
    class="beam tint-{Tint.all[index].name}"
    class.accepted={reading.verdict == :accepted}
    aria-atomic="true"
  >
    <span class="sun">"{index + 1}"</span>
    <div>
      <p class="spelling">
        for i, letter in reading.beam.letters key i { <span>"{Char(letter)}"</span> }
        if reading.beam.letters.is_empty() { <small>"No letters"</small> }
      </p>
      <p class="outcome">{wording.outcome(reading)}</p>
    </div>
  </li>
}
