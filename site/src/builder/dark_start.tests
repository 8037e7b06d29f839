import ../places { Place }
import ../rules/words { is_original }

fn spelled(field: Field) -> List<Text> { arrivals(field).map(beam => beam.text()) }

fn start_with(origin: Field, added: [Text], seed: Int) -> Field {
  var rng = random.new(seed)
  swiveled(origin, turns_to_darken(origin, text => is_original(text) or added.has(text), edit rng))
}

test "whichever words are added, a start is dark, and moves only when one of them lights it" {
  set_time_limit(120s)
  field = Place.stop(each(1..=20)).puzzle().origin
  var rng = random.new(1), moves = 0
  for seed in 0..40 {
    origin = swiveled(field, field.board.mirrors().map(cell => (cell, Tilt.all[rng.below(4)])))
    var added = List<Text>(), start = start_with(origin, added, seed)
    for _ in 0..4 {
      // Each word is one that a beam brings at the origin, at the start, or in neither.
      word =
        rng.choice(spelled(origin) + spelled(start) + ["QUESTION"]) else panic("it's not empty")
      added.push(word)
      next = start_with(origin, added, seed)
      expect (next != start) == spelled(start).has(word)
      expect not spelled(next).any(text => is_original(text) or added.has(text))
      if next != start { moves += 1 }
      start = next
    }
  }

  expect moves > 0
}
