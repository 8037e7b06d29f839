// Every word that this field's tower has accepted, longest first.
import ../game

pub view FoundWords() {
  if game.record.words.is_empty() { return }
  <p class="found">
    <strong>"Words found: "</strong>
    {game.record.words.sorted_by(word => -word.size).join(", ")}
  </p>
}
