part of directions

proof fn an_entry_suits_every_position(start: Field, entry: Entry, field: Field, way: Way) {
  require is_entry(start, entry) and entry.ways.has(way) and have_same_pieces(field, start)
  claim is_way(field, way) and way.word == entry.word

  ways.a_way_suits_every_position(start, field, way)
}

proof fn no_change_is_needless(way: Way, field: Field, other: Field) {
  require have_same_pieces(other, field) and is_set_for(other, way)
  claim changes(way, field) <= pieces_apart(field, other)

  prove every cell in field.board.mirrors() {
    if must_turn(way, field, cell) { field.board.tilt_at(cell) != other.board.tilt_at(cell) }
  }
}

proof fn nothing_else_changes(way: Way, field: Field, directions: Directions) {
  require is_way(field, way) and lead_along(way, field, directions)

  spec done = followed(field, directions)
  claim pieces_apart(field, done) <= changes(way, field)

  the_spares_get_there(way, field)
  prove every cell in field.board.mirrors() {
    if field.board.tilt_at(cell) != done.board.tilt_at(cell) { must_turn(way, field, cell) }
  }
}

proof fn the_spares_get_there(way: Way, field: Field) {
  require is_way(field, way)

  spec done = played_out(field, carries_for(way, field))
  claim done.board == field.board and have_same_pieces(done, field)
  claim every spare in 0..2 { done.spares[spare].cell == spot_for(way, field, spare) }

  prove spot_for(way, field, 0) is none or spot_for(way, field, 0) != spot_for(way, field, 1)
  two_spares_can_go_anywhere(field, spot_for(way, field, 0), spot_for(way, field, 1))
}

proof fn following_sets_the_field(way: Way, field: Field, directions: Directions) {
  require is_way(field, way) and lead_along(way, field, directions)

  spec done = followed(field, directions)
  claim have_same_pieces(field, done) and is_set_for(done, way)

  the_spares_get_there(way, field)
  prove every step in way.steps { filling_at(way.steps, step.ray.cell) == step.filling }
  prove every step in way.steps { done.board.tilt_at(step.ray.cell) == step.filling.tilt }
  prove every step in way.steps { done.spare_at(step.ray.cell) == step.filling.spare }
  prove every step in way.steps { done.letter_at(step.ray.cell) == step.filling.letter }
}

proof fn two_spares_can_go_anywhere(field: Field, first_spot: Cell?, second_spot: Cell?) {
  require if first_spot is some(cell) { field.board.at(cell) == :ground and second_spot != cell }
  require if second_spot is some(cell) { field.board.at(cell) == :ground }

  spec moves = carries_to(field, first_spot, second_spot)
  spec done = played_out(field, moves)
  claim done.board == field.board and have_same_pieces(done, field)
  claim done.spares[0].cell == first_spot and done.spares[1].cell == second_spot

  prove moves.size <= 3
  prove if moves.size == 1 { done == played(field, moves[0]) }
  prove if moves.size == 2 { done == played(played(field, moves[0]), moves[1]) }
  prove if moves.size == 3 {
    done == played(played(played(field, moves[0]), moves[1]), moves[2])
  }
}
