// The things that stand in a field.
import browser
import math { pi }

import ../rules/field { Letter }
import ../rules/grid { Heading, Tilt }
import ./paint {
  Pen, Point, Tint, capitals, color, disc, glow, ink, lamplight, line, outline, polygon, ring, slab,
  xy,
}

pub fn direction(heading: Heading) -> Point { xy(F64(heading.across), F64(heading.down)) }

pub fn to_the_right(heading: Heading) -> Point { xy(F64(-heading.down), F64(heading.across)) }

// In radians, clockwise from upright.
pub fn angle_of(tilt: Tilt) -> F64 { F64(Int(tilt)) * pi / 4.0 }

pub fn draw_turntable(pen: Pen, center: Point) {
  disc(pen, center + xy(0.0, 3.0), 34.0, "#00000050")
  disc(pen, center, 33.0, "#312a4e")
  outline(pen, 2.0, "#544a7a")
  for notch in 0..8 {
    angle = F64(notch) * pi / 4.0
    disc(pen, center + xy(angle.cos(), angle.sin()) * 26.0, 1.8, "#6f649a")
  }
}

pub fn draw_mirror(pen: Pen, center: Point, angle: F64) {
  half = xy(angle.sin(), -angle.cos()) * 37.0
  shadow = center + xy(2.0, 4.0)
  line(pen, [shadow - half, shadow + half], 13.0, "#00000060")
  line(pen, [center - half, center + half], 12.0, "#eef5ff")
  line(pen, [center - half, center + half], 5.0, "#93a7d0")
  disc(pen, center, 5.0, "#e0b266")
  outline(pen, 1.5, "#6b4a22")
}

pub fn draw_mark(pen: Pen, center: Point, tilt: Tilt, tint: Tint) {
  along = xy(angle_of(tilt).sin(), -angle_of(tilt).cos())
  for from in [-45.0, -27.0, 18.0, 36.0] {
    dash = [center + along * from, center + along * (from + 9.0)]
    line(pen, dash, 10.0, ink)
    line(pen, dash, 6.0, color(tint.rgb))
  }
}

// If the other spare is in the way, the letter is tucked into a corner.
pub fn draw_spot(pen: Pen, center: Point, letter: Letter, tint: Tint, is_taken: Bool) {
  for corner in [xy(-1.0, -1.0), xy(1.0, -1.0), xy(1.0, 1.0), xy(-1.0, 1.0)] {
    tip = center + corner * 42.0
    bracket = [tip - xy(corner.x * 22.0, 0.0), tip, tip - xy(0.0, corner.y * 22.0)]
    line(pen, bracket, 11.0, ink)
    line(pen, bracket, 7.0, color(tint.rgb))
  }

  (middle, radius) = if is_taken { (center + xy(-30.0, 30.0), 22.0) } else { (center, 27.0) }
  disc(pen, middle, radius, ink)
  capitals(pen, "{Char(letter)}", middle, radius * 1.5, color(tint.rgb))
}

pub fn draw_cross(pen: Pen, center: Point, tint: Tint) {
  badge = center + xy(30.0, -30.0)
  disc(pen, badge, 19.0, color(tint.rgb))
  outline(pen, 3.0, ink)
  for arm in [xy(8.0, 8.0), xy(8.0, -8.0)] { line(pen, [badge - arm, badge + arm], 5.0, ink) }
}

// A pane takes the tint of a beam that's passing through it. A spare has a brass frame.
pub fn draw_pane(pen: Pen, center: Point, letter: Letter, tint: Tint?, is_spare: Bool) {
  size = xy(64.0, 64.0)
  rgb = tint?.rgb else "160 185 240"
  if tint is not none { glow(pen, center, 70.0, rgb, 0.5) }
  slab(pen, center, size, 12.0, "#1d1730b8")
  slab(pen, center, size, 12.0, color(rgb, opacity: if tint is none { 0.16 } else { 0.34 }))
  outline(pen, 2.5, color(rgb, opacity: if tint is none { 0.5 } else { 1.0 }))
  polygon(
    pen,
    [xy(-30.0, 8.0), xy(-30.0, -14.0), xy(-14.0, -30.0), xy(8.0, -30.0)].map(
      corner => center + corner
    ),
    "#ffffff16",
  )
  if is_spare { draw_brass_frame(pen, center) }
  capitals(pen, "{Char(letter)}", center, 42.0, if tint is none { "#ccd6f4" } else { "#ffffff" })
}

fn draw_brass_frame(pen: Pen, center: Point) {
  slab(pen, center, xy(72.0, 72.0), 8.0, "transparent")
  outline(pen, 6.0, "#e0b266")
  for corner in [xy(-1.0, -1.0), xy(1.0, -1.0), xy(1.0, 1.0), xy(-1.0, 1.0)] {
    disc(pen, center + corner * 34.0, 6.0, "#fbe3ae")
  }
}

pub fn draw_sun(pen: Pen, center: Point, heading: Heading, tint: Tint) {
  fill = color(tint.rgb)
  glow(pen, center, 72.0, tint.rgb, 0.55)
  for spoke in 0..12 {
    angle = F64(spoke) * pi / 6.0
    outward = xy(angle.cos(), angle.sin())
    line(pen, [center + outward * 26.0, center + outward * 32.0], 4.0, fill)
  }

  base = center + direction(heading) * 29.0
  wing = to_the_right(heading) * 13.0
  polygon(pen, [base - wing, center + direction(heading) * 48.0, base + wing], fill)
  disc(pen, center, 20.0, fill)
  capitals(pen, "{Int(tint) + 1}", center, 24.0, ink)
}

// `power` is the share of the town that's lit.
pub fn draw_tower(pen: Pen, center: Point, power: F64) {
  disc(pen, center + xy(0.0, 4.0), 47.0, "#00000060")
  disc(pen, center, 45.0, "#493a66")
  outline(pen, 4.0, "#e0b266")
  ring(pen, center, 37.0, 1.5, "#e0b26650")

  lamp = center + xy(0.0, -24.0)
  slab(pen, center + xy(0.0, 28.0), xy(38.0, 8.0), 3.0, "#b9a4b4")
  polygon(
    pen,
    [xy(-13.0, 25.0), xy(-7.0, -14.0), xy(7.0, -14.0), xy(13.0, 25.0)].map(
      corner => center + corner
    ),
    "#f1e3d6",
  )
  polygon(
    pen,
    [xy(3.0, 25.0), xy(2.0, -14.0), xy(7.0, -14.0), xy(13.0, 25.0)].map(corner => center + corner),
    "#c9b3bb",
  )
  if power > 0.0 {
    glow(pen, lamp, 60.0 + 70.0 * power, lamplight, 0.5 + 0.3 * power)
  }

  slab(pen, lamp, xy(24.0, 18.0), 3.0, if power > 0.0 { "#fffbe6" } else { "#2a2144" })
  outline(pen, 2.5, "#f1e3d6")
  polygon(pen, [lamp + xy(-17.0, -9.0), lamp + xy(0.0, -24.0), lamp + xy(17.0, -9.0)], "#e9805f")
}
