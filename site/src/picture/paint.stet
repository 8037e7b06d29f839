// Colors, and the simple shapes that every drawing is made of.
import browser
import math { tau }

pub type Pen = CanvasRenderingContext2D

pub data Point { x: F64 = 0.0, y: F64 = 0.0 }
pub Point is vector

pub const origin = Point {}

// Each beam has the tint at its own index. style.css has the same colors.
pub table Tint | rgb: Str {
  gold         | "255 200 69"
  coral        | "255 128 120"
  mint         | "95 230 184"
  sky          | "128 192 255"
}

pub const lamplight = "255 214 120"
pub const ink = "#1c1530"

pub fn color(rgb: Str, opacity: F64 = 1.0) -> Text { "rgb({rgb} / {opacity.to_fixed(3)})" }

pub fn xy(x: F64, y: F64) -> Point { Point { x, y } }

// A number from 0 to 1 that looks random, but is the same in every frame.
pub fn scatter(index: Int, salt: Int) -> F64 {
  wave = (F64(index) * 127.1 + F64(salt) * 311.7).sin() * 43758.5453
  wave - wave.floor()
}

// Gives the canvas a pixel for each of the screen's, and wipes it.
pub fn start_frame(pen: Pen) {
  canvas = pen.canvas
  width = device_pixels(canvas.client_width)
  height = device_pixels(canvas.client_height)
  if canvas.width != width { canvas.width = width }
  if canvas.height != height { canvas.height = height }
  pen.reset_transform()
  pen.clear_rect(0, 0, width, height)
  pen.line_cap = :round
  pen.line_join = :round
}

fn device_pixels(length: Int) -> Int {
  (F64(length) * window.device_pixel_ratio).round().to_int_clamped(1, 8192)
}

pub fn disc(pen: Pen, center: Point, radius: F64, fill: Str) {
  pen.fill_style = fill
  pen.begin_path()
  pen.arc(center.x, center.y, radius, 0, tau)
  pen.fill()
}

pub fn ring(pen: Pen, center: Point, radius: F64, width: F64, stroke: Str) {
  pen.begin_path()
  pen.arc(center.x, center.y, radius, 0, tau)
  outline(pen, width, stroke)
}

pub fn glow(pen: Pen, center: Point, radius: F64, rgb: Str, strength: F64) {
  fade = pen.create_radial_gradient(center.x, center.y, 0, center.x, center.y, radius)
  fade.add_color_stop(0, color(rgb, opacity: strength))
  fade.add_color_stop(0.4, color(rgb, opacity: strength * 0.4))
  fade.add_color_stop(1, color(rgb, opacity: 0.0))
  pen.fill_style = fade
  pen.fill_rect(center.x - radius, center.y - radius, radius * 2.0, radius * 2.0)
}

pub fn slab(pen: Pen, center: Point, size: Point, radius: F64, fill: Str) {
  pen.fill_style = fill
  pen.begin_path()
  pen.round_rect(center.x - size.x / 2.0, center.y - size.y / 2.0, size.x, size.y, radius)
  pen.fill()
}

pub fn line(pen: Pen, points: [Point], width: F64, stroke: Str) {
  pen.begin_path()
  for point in points { pen.line_to(point.x, point.y) }
  outline(pen, width, stroke)
}

pub fn polygon(pen: Pen, points: [Point], fill: Str) {
  pen.fill_style = fill
  pen.begin_path()
  for point in points { pen.line_to(point.x, point.y) }
  pen.fill()
}

// Strokes the shape that was drawn last.
pub fn outline(pen: Pen, width: F64, stroke: Str) {
  pen.stroke_style = stroke
  pen.line_width = width
  pen.stroke()
}

// Centers a line of capitals on the point.
pub fn capitals(pen: Pen, text: Str, center: Point, size: F64, fill: Str) {
  pen.font = "700 {size}px Rockwell, 'Roboto Slab', Georgia, 'DejaVu Serif', serif"
  pen.text_align = :center
  pen.fill_style = fill
  pen.fill_text(text, center.x, center.y + size * 0.35)
}
