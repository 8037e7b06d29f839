// The dialog that explains the game.
import widgets/dialog
import widgets/shortcuts

import ../rules/tower { windows_for }
import ../rules/words
import ./commands

pub view Help(on.close) {
  <dialog.Dialog class="help" aria-label="How to play" on.close={on.close()}>
    <h2 tabindex="-1" autofocus>"How to play"</h2>
    <p>
      "Each sunbeam collects the glass letters that it passes through. Bring every beam to the tower spelling a different word."
    </p>
    <ul>
      <li>
        <b>"Click a mirror"</b>" to swivel it. A right click, or Shift, turns it the other way."
      </li>
      <li>
        <b>"Both faces reflect."</b>
        " Light slips past a mirror's edge, and comes straight back from one that it meets head on."
      </li>
      <li>
        <b>"A pane crossed twice counts twice."</b>
        " A beam that loops or leaves the field earns nothing."
      </li>
      <li>
        <b>"Your two spare panes"</b>
        " go on any empty spot in a lane. With the right words, they can always light the whole town."
      </li>
      <li>
        <b>"Lock a beam"</b>
        " that has its word, and its mirrors and spares stay put until its padlock opens."
      </li>
    </ul>
    <h3>"Longer words light more windows"</h3>
    <dl class="scale">
      for length in words.shortest..=words.longest {
        <div><dt>"{length} letters"</dt><dd>"{windows_for(length)}"</dd></div>
      }
    </dl>
    <h3>"Hunt for every word"</h3>
    <p>
      "“Words found” opens the field's word book, which has every word that a beam can deliver. Find them all for the field's medal."
    </p>
    <ul>
      <li><b>"Needs a spare:"</b>" every way to that word passes through a spare pane."</li>
      <li>
        <b>"Crosses a pane twice:"</b>
        " every way to that word, with or without the spares, passes through some pane twice. That pane may be a spare."
      </li>
      <li>
        <b>"Clues:"</b>
        " an unfound word has three. They give its first letter, the word, and then the way to it."
      </li>
      <li>
        <b>"With help:"</b>
        " the word was spelled out for you before you found it. That costs no star, and a first letter is free."
      </li>
    </ul>
    <details>
      <summary>"Keyboard"</summary>
      <p>"The arrow keys move around the field, and Enter or Space clicks a square."</p>
      <shortcuts.Sheet commands={commands.all}/>
    </details>
    <footer><button class="primary" on.click={on.close()}>"Back to the field"</button></footer>
  </dialog.Dialog>
}
