// The three things that each earn a star.
import ./tower { Reading, windows_lit }

pub table Goal | label: Str {
  one_word     | "One word"
  every_beam   | "Every beam"
  every_window | "Every window"
}

pub fn goals_met(readings: [Reading], town_windows: Int) -> List<Goal> {
  Goal.all.filter(goal => match goal {
    :one_word => readings.any(reading => reading.verdict == :accepted)
    :every_beam => readings.all(reading => reading.verdict == :accepted)
    :every_window => windows_lit(readings) >= town_windows
  })
}
