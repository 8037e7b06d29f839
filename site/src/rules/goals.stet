// The three things that each earn a star.
import ./beam { Beam }
import ./tower { Reading, all_deliver_different_words, delivers, windows_lit }

pub table Goal | label: Str {
  one_word     | "One word"
  every_beam   | "Every beam"
  every_window | "Every window"
}

pub fn goals_met(readings: [Reading], town_windows: Int) -> List<Goal> {
  claim result.has(:one_word) == any reading in readings { reading.verdict == :accepted }
  claim result.has(:every_beam) == every reading in readings { reading.verdict == :accepted }
  claim result.has(:every_window) == (windows_lit(readings) >= town_windows)

  // The stars are counted by this list's size, so no goal may be in it twice.
  claim result.size == Goal.all.count(goal => result.has(goal))

  Goal.all.filter(goal => match goal {
    :one_word => readings.any(reading => reading.verdict == :accepted)
    :every_beam => readings.all(reading => reading.verdict == :accepted)
    :every_window => windows_lit(readings) >= town_windows
  })
}

pub fn is_won(readings: [Reading], town_windows: Int) -> Bool {
  claim if not readings.is_empty() {
    result
      == (windows_lit(readings) >= town_windows
        and every reading in readings { reading.verdict == :accepted })
  }

  goals_met(readings, town_windows).size == Goal.all.size
}

// So a word that two beams bring never earns "Every beam".
pub proof fn stars_are_for_different_words(beams: [Beam], town_windows: Int) {
  spec met = goals_met(tower.read(beams), town_windows)
  claim met.has(:one_word) == any beam in beams { delivers(beam) }
  claim met.has(:every_beam) == all_deliver_different_words(beams)
}
