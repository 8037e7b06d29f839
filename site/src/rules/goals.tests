import ./puzzle
import ./sketch { sketched }

fn met(sketch: Str, town_windows: Int) -> List<Goal> {
  goals_met(puzzle.readings(sketched(sketch)), town_windows)
}

expect met(`>SUN/ ....# ....T ....A >H..\`, 6) == []
expect met(`>SUN\ ....# ....T ....A >H..\`, 6) == [:one_word]
expect met(`>SUN\ ....# ....T ....A >H../`, 7) == [:one_word, :every_beam]
expect met(`>SUN\ ....# ....T ....A >H../`, 6) == [:one_word, :every_beam, :every_window]
expect met(`>SUN/ ....# ....T ....A >CHE/`, 9) == [:one_word, :every_window]
