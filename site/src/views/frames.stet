// Timing for the canvases.

// The clock is none for someone who has asked for less motion. Their frames also count as long
// ones, so that whatever is moving gets to its end at once.
pub data Frame { seconds: F64, clock: F64? }

pub fn between(before_ms: F64, now_ms: F64) -> Frame {
  if Window.matches_media("(prefers-reduced-motion: reduce)") {
    return Frame { seconds: 60.0, clock: none }
  }

  Frame { seconds: max(now_ms - before_ms, 0.0) / 1000.0, clock: now_ms / 1000.0 }
}
