// Small helpers for drawing on a canvas. Shapes are written as SVG paths.
import browser
import math { tau }

pub type Pen = CanvasRenderingContext2D

pub data Point { x: F64, y: F64 }
pub data Frame { width: F64, height: F64 }

pub const serif = `"Iowan Old Style", "Palatino Linotype", Palatino, Georgia, serif`

// Clears the canvas, matches it to the screen's pixels, and scales the pen so that the drawing has
// at least this much room. Returns the room that it has.
pub fn begin_frame(pen: Pen, least: Frame) -> Frame {
  canvas = pen.canvas
  width = (F64(canvas.client_width) * window.device_pixel_ratio).to_int_clamped(1, 4096)
  height = (F64(canvas.client_height) * window.device_pixel_ratio).to_int_clamped(1, 4096)
  if canvas.width != width { canvas.width = width }
  if canvas.height != height { canvas.height = height }
  scale = min(F64(width) / least.width, F64(height) / least.height)
  pen.reset_transform()
  pen.clear_rect(0, 0, width, height)
  pen.scale(scale, scale)
  pen.line_cap = :round
  pen.line_join = :round
  Frame { width: F64(width) / scale, height: F64(height) / scale }
}

// Calls `draw` for each frame, with the seconds since the first. The clock stands still for
// someone who has asked for less motion, and `step` is then long enough to finish any change.
pub fn each_frame(draw: fn(F64, F64)) {
  var last_frame = await Window.next_frame(), time = 0.0
  loop {
    now = await Window.next_frame()
    is_still = Window.matches_media("(prefers-reduced-motion: reduce)")
    step = if is_still { 60.0 } else { min(now - last_frame, 500.0) / 1000.0 }
    if not is_still { time += step }
    last_frame = now
    draw(time, step)
  }
}

// Draws with the origin moved to a point, and then puts the pen back as it was.
pub fn at(pen: Pen, x: F64, y: F64, draw: fn(), scale: F64 = 1.0, turn: F64 = 0.0) {
  pen.save()
  pen.translate(x, y)
  pen.rotate(turn)
  pen.scale(scale, scale)
  draw()
  pen.restore()
}

pub fn fill(pen: Pen, path: Str, color: Str) {
  pen.fill_style = color
  pen.fill(Path2D(path))
}

pub fn stroke(pen: Pen, path: Str, color: Str, width: F64 = 1.5) {
  pen.stroke_style = color
  pen.line_width = width
  pen.stroke(Path2D(path))
}

pub fn line(pen: Pen, from: Point, to: Point, color: Str, width: F64 = 1.5) {
  stroke(pen, "M{from.x} {from.y}L{to.x} {to.y}", color, width: width)
}

pub fn disc(pen: Pen, x: F64, y: F64, radius: F64, color: Str) {
  pen.fill_style = color
  pen.begin_path()
  pen.arc(x, y, radius, 0, tau)
  pen.fill()
}

pub fn ring(pen: Pen, x: F64, y: F64, radius: F64, color: Str, width: F64 = 1.5) {
  pen.stroke_style = color
  pen.line_width = width
  pen.begin_path()
  pen.arc(x, y, radius, 0, tau)
  pen.stroke()
}

// The color has to be six hex digits.
pub fn glow(pen: Pen, x: F64, y: F64, radius: F64, color: Str, strength: F64) {
  light = pen.create_radial_gradient(x, y, 0, x, y, radius)
  light.add_color_stop(0, faded(color, strength))
  light.add_color_stop(1, faded(color, 0.0))
  pen.fill_style = light
  pen.fill_rect(x - radius, y - radius, 2.0 * radius, 2.0 * radius)
}

pub fn faded(color: Str, opacity: F64) -> Text {
  "{color}{(opacity * 255.0).to_int_clamped(0, 255).hex(2)}"
}

pub fn label(pen: Pen, text: Str, x: F64, y: F64, size: F64, color: Str) {
  pen.font = "italic {size}px {serif}"
  pen.text_align = :center
  pen.text_baseline = :middle
  pen.fill_style = color
  pen.fill_text(text, x, y)
}

// A number from 0 to 1 that looks random, but is the same in every frame.
pub fn scatter(index: Int, salt: Int) -> F64 {
  noise = (F64(index) * 127.1 + F64(salt) * 311.7).sin() * 43758.5453
  noise - noise.floor()
}

pub fn cycle(turns: F64) -> F64 { turns - turns.floor() }

pub fn mix(from: F64, to: F64, share: F64) -> F64 { from + (to - from) * share }

// Moves most of the way to the target in a second or so.
pub fn approach(value: F64, target: F64, seconds: F64) -> F64 {
  mix(value, target, 1.0 - (-2.2 * seconds).exp())
}
