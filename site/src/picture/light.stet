// Beams, and what travels along them.
import browser

import ../rules/field { Field }
import ../rules/grid { Ray }
import ./paint { Pen, Tint, capitals, color, disc, ink, line, outline, slab, xy }
import ./track { Track }

const spark_speed = 1.1
const banner_speed = 2.4

// After a banner has gone into the tower, the next one waits for as long as this many cells take.
const banner_gap = 6.0

pub fn draw_beam(pen: Pen, track: Track, reach: F64, tint: Tint, is_accepted: Bool) {
  points = track.up_to(reach)
  weight = if is_accepted { 1.6 } else { 1.0 }
  pen.global_composite_operation = :lighter
  for layer in 1..=7 {
    line(pen, points, (4.0 + 3.2 * F64(layer)) * weight, color(tint.rgb, opacity: 0.03 * weight))
  }

  pen.global_composite_operation = :source_over
  line(pen, points, 5.0 * weight, color(tint.rgb))
  if is_accepted { line(pen, points, 3.0, "#ffffff") }
}

// The sparks show which way the light is going.
pub fn draw_sparks(pen: Pen, track: Track, reach: F64, clock: F64) {
  var distance = (clock * spark_speed) % 1.0
  while distance < reach {
    disc(pen, track.point_at(distance), 8.0, "#ffffff30")
    disc(pen, track.point_at(distance), 3.5, "#ffffff")
    distance += 1.0
  }
}

// A banner rides each accepted beam to the tower, and picks up its letters as it goes.
pub fn draw_banner(pen: Pen, track: Track, field: Field, path: [Ray], tint: Tint, clock: F64) {
  distance = (clock * banner_speed + 4.0 * F64(Int(tint))) % (track.length() + banner_gap)
  passed = path[..(distance + 1.0).floor().to_int_clamped(0, path.size)]
  text = field.letters_along(passed.map(ray => ray.cell))
  if text.is_empty() or distance >= track.length() { return }

  center = track.point_at(distance)
  pen.global_alpha = min((track.length() - distance) * 3.0, 1.0)
  slab(pen, center, xy(20.0 + 20.0 * F64(text.size), 38.0), 19.0, color(tint.rgb))
  outline(pen, 2.5, "#ffffff")
  capitals(pen, text, center, 25.0, ink)
  pen.global_alpha = 1.0
}
