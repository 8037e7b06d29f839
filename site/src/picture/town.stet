// The tower and its town, seen from across the desert.
import browser

import ./paint { Pen, Point, color, glow, lamplight, line, outline, polygon, slab, xy }
import ./sky
import ./skyline { House, frontage }

const night = "#161126"
const walls = ["#2c2046", "#35244d", "#271d42"]
const ground_depth = 8.0

// In the town's own units, in which the street is at y = 0 and the tower at x = 0.
const tower_height = 104.0
const outskirts = 46.0

// `lit` has a fraction while a window is fading in or out.
pub data Town { windows: Size, lit: F64, is_celebrating: Bool }

pub fn Town.draw(self, pen: Pen, clock: F64?) {
  paint.start_frame(pen)
  pen.scale(window.device_pixel_ratio, window.device_pixel_ratio)
  size = xy(F64(pen.canvas.client_width), F64(pen.canvas.client_height))
  houses = skyline.houses(@windows)
  width = outskirts + frontage(houses)
  (left, scale) = framing(size, width)

  sky.draw_sky(pen, size, clock else 0.0)
  sky.draw_setting_sun(pen, xy(left - 74.0, size.y * 0.78), size.y * 0.13)
  if @is_celebrating {
    sky.draw_fireworks(pen, left, xy(width * scale, size.y), clock else 0.3)
  }

  sky.draw_mesas(pen, size, size.y * 0.27, 0.6, "#8f4067")
  sky.draw_mesas(pen, size, size.y * 0.17, 3.4, "#542b58")
  slab(pen, xy(size.x / 2.0, size.y), xy(size.x + 2.0, ground_depth * 2.0), 0.0, night)

  pen.translate(left, size.y - ground_depth)
  pen.scale(scale, scale)
  draw_tower(pen, @lit / F64(@windows))
  for i, house in houses {
    lit_here = @lit - F64(houses[..i].sum(earlier => earlier.windows()))
    draw_house(pen, house, outskirts + frontage(houses[..i]), walls[i % walls.size], lit_here)
  }
}

// Returns where the tower stands, and the town's scale. A wide sky has the title on its left, and
// a narrow one has it above.
fn framing(size: Point, width: F64) -> (F64, F64) {
  is_wide = size.x > 800.0
  room = if is_wide {
    xy(min(size.x - 480.0, 520.0), size.y * 0.82)
  } else {
    xy(size.x - 44.0, size.y * 0.6)
  }

  scale = min(room.x / width, room.y / tower_height)
  middle = size.x / 2.0 + (if is_wide { 210.0 } else { 10.0 })
  (middle - width * scale / 2.0, scale)
}

fn draw_tower(pen: Pen, power: F64) {
  pen.begin_path()
  pen.move_to(0, -62)
  pen.quadratic_curve_to(16, -28, outskirts + 2.0, -26)
  outline(pen, 1.0, if power > 0.0 { color(lamplight) } else { night })

  lamp = xy(0.0, -85.0)
  polygon(pen, [xy(-11.0, 1.0), xy(-5.0, -76.0), xy(5.0, -76.0), xy(11.0, 1.0)], night)
  line(pen, [xy(-11.0, -75.0), xy(11.0, -75.0)], 3.0, night)
  slab(pen, lamp, xy(18.0, 18.0), 1.0, night)
  polygon(pen, [xy(-13.0, -93.0), xy(0.0, -tower_height), xy(13.0, -93.0)], night)
  slab(pen, lamp, xy(13.0, 13.0), 1.0, if power > 0.0 { "#fffbe6" } else { "#4b3a6b" })
  if power > 0.0 { glow(pen, lamp, 26.0 + 44.0 * power, lamplight, 0.8) }
}

// The first `lit` of the house's windows are drawn alight.
fn draw_house(pen: Pen, house: House, left: F64, wall: Str, lit: F64) {
  size = house.size()
  draw_roof(pen, house, xy(left, -size.y))
  slab(pen, xy(left + size.x / 2.0, -size.y / 2.0), size, 0.0, wall)
  for i in 0..house.windows() {
    center = xy(left, 0.0) + house.window_center(i)
    brightness = (lit - F64(i)).clamp(0.0, 1.0)
    slab(pen, center, xy(9.0, 12.0), 1.5, "#4b3a6b")
    if brightness > 0.0 {
      glow(pen, center, 18.0, lamplight, 0.55 * brightness)
      slab(pen, center, xy(9.0, 12.0), 1.5, color(lamplight, opacity: brightness))
    }
  }
}

// A narrow house has a spire, and the others have a chimney.
fn draw_roof(pen: Pen, house: House, eave: Point) {
  width = house.size().x
  rise = if house.bays == 1 { 24.0 } else { 15.0 }
  polygon(
    pen,
    [eave + xy(-4.0, 1.0), eave + xy(width / 2.0, -rise), eave + xy(width + 4.0, 1.0)],
    night,
  )
  if house.bays > 1 {
    slab(pen, eave + xy(width * 0.76, -10.0), xy(5.0, 14.0), 0.0, night)
  }
}
