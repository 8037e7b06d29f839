part of ways

proof fn a_word_starts_as_its_steps_do(way: Way, steps: [Step], text: Str) {
  require goes_on_from(way, way.beam, steps) and spells(way.steps, way.word) and spells(steps, text)
  claim way.word.starts_with(text)

  prove way.steps == steps + way.steps[steps.size..]
  prove letters_of(way.steps) == letters_of(steps) + letters_of(way.steps[steps.size..])
}

proof fn the_tower_stays(a: Field, b: Field, cell: Cell) {
  require have_same_pieces(a, b) and a.board.at(cell) == :tower
  claim b.board.at(cell) == :tower
}

proof fn light_follows_up_to(step: Int, field: Field, way: Way) {
  require is_way(field, way) and is_set_for(field, way) and 0 <= step < way.steps.size

  spec path = trace(field, field.suns[way.beam]).path
  claim step < path.size and every i in 0..=step { path[i] == way.steps[i].ray }

  if step > 0 {
    light_follows_up_to(step - 1, field, way)
    prove way.steps.has(way.steps[step])
    prove advance(field.board, path[step - 1]) == way.steps[step].ray
    prove way.steps[step].ray != path[0]
  }
}

proof fn the_letters_match(field: Field, steps: [Step], path: [Ray]) {
  require steps.size == path.size
  require every i in 0..steps.size { steps[i].filling.letter == field.letter_at(path[i].cell) }
  claim letters_of(steps) == path.filter_map(ray => field.letter_at(ray.cell))

  if steps.size > 0 {
    the_letters_match(field, steps[..steps.size - 1], path[..path.size - 1])
  }
}
