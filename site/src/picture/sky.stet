// The evening sky behind the town. Sizes here are in CSS pixels.
import browser
import math { tau }

import ./paint { Pen, Point, Tint, color, disc, glow, line, polygon, scatter, xy }

const rockets = 5
const rocket_seconds = 2.6

pub fn draw_sky(pen: Pen, size: Point, clock: F64) {
  dusk = pen.create_linear_gradient(0, 0, 0, size.y)
  dusk.add_color_stop(0, "#231a52")
  dusk.add_color_stop(0.45, "#693371")
  dusk.add_color_stop(0.72, "#c9566b")
  dusk.add_color_stop(0.92, "#f79a5e")
  pen.fill_style = dusk
  pen.fill_rect(0, 0, size.x, size.y)

  for star in 0..(size.x / 20.0).to_int_clamped(0, 200) {
    height = scatter(star, 2)
    twinkle = 0.7 + 0.3 * (clock * 1.5 + F64(star)).sin()
    fill = color("255 255 255", opacity: twinkle * (1.0 - height))
    disc(
      pen,
      xy(scatter(star, 1) * size.x, height * size.y * 0.5),
      0.5 + scatter(star, 3) * 0.6,
      fill,
    )
  }
}

pub fn draw_setting_sun(pen: Pen, center: Point, radius: F64) {
  glow(pen, center, radius * 7.0, "255 170 90", 0.6)
  disc(pen, center, radius, "#ffe6a3")
}

// Clamping the waves gives the hills the flat tops of mesas.
pub fn draw_mesas(pen: Pen, size: Point, height: F64, phase: F64, fill: Str) {
  var points: List<Point> = [size, xy(0.0, size.y)]
  for step in 0..=(size.x / 8.0).ceil().to_int_clamped(0, 1000) {
    x = F64(step) * 8.0
    along = x - size.x / 2.0
    wave = (along / 67.0 + phase).sin() + 0.5 * (along / 29.0 + phase * 3.0).sin()
    points.push(xy(x, size.y - height * (0.72 + 0.45 * wave.clamp(-0.35, 0.6) + 0.03 * wave)))
  }

  polygon(pen, points, fill)
}

pub fn draw_fireworks(pen: Pen, left: F64, area: Point, clock: F64) {
  for rocket in 0..rockets {
    time = clock / rocket_seconds + F64(rocket) / F64(rockets)
    launch = time.floor().to_int_clamped(0, 1_000_000) * rockets + rocket
    center = xy(left + scatter(launch, 1) * area.x, (0.18 + 0.25 * scatter(launch, 2)) * area.y)
    draw_burst(pen, center, area.y * 0.24, Tint.all[launch % 4], time - time.floor())
  }
}

// `age` runs from 0 to 1.
fn draw_burst(pen: Pen, center: Point, radius: F64, tint: Tint, age: F64) {
  spread = radius * (1.0 - (-5.0 * age).exp())
  sunk = center + xy(0.0, 14.0 * age * age)
  for spark in 0..22 {
    angle = F64(spark) * tau / 22.0
    outward = xy(angle.cos(), angle.sin()) * spread * (1.0 - 0.3 * F64(spark % 2))
    line(
      pen,
      [sunk + outward * (0.6 + 0.38 * age), sunk + outward],
      2.0,
      color(tint.rgb, opacity: 1.0 - age * age),
    )
  }
}
