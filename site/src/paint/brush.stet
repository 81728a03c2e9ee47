// Small strokes that several painters use.
import browser
import math { tau }

pub type Pen = CanvasRenderingContext2D

// Her scarf and boots, her umbrella and the tower's flag.
pub const red = "#e8493f"

// A number from 0 to 1 that looks random, and is always the same for the same seed.
pub fn noise(seed: Int) -> F64 {
  ((F64(seed) * 12.9898).sin_full_range() * 43758.5453).floor_mod(1.0)
}

pub fn add_line(pen: Pen, from_x: F64, from_y: F64, to_x: F64, to_y: F64) {
  pen.move_to(from_x, from_y)
  pen.line_to(to_x, to_y)
}

pub fn add_dot(pen: Pen, x: F64, y: F64, radius: F64) {
  pen.move_to(x + radius, y)
  pen.arc(x, y, radius, 0, tau)
}

pub fn fill_oval(pen: Pen, x: F64, y: F64, across: F64, up: F64, color: Str) {
  pen.fill_style = color
  pen.begin_path()
  pen.ellipse(x, y, across, up, 0, 0, tau)
  pen.fill()
}

pub fn stroke_with(pen: Pen, color: Str, width: F64) {
  pen.stroke_style = color
  pen.line_width = width
  pen.stroke()
}

// A soft round light. `rgb` is three numbers, such as "255 200 120".
pub fn glow(pen: Pen, x: F64, y: F64, radius: F64, rgb: Str, strength: F64) {
  light = pen.create_radial_gradient(x, y, 0, x, y, radius)
  light.add_color_stop(0, "rgb({rgb} / {strength.to_fixed(3)})")
  light.add_color_stop(0.4, "rgb({rgb} / {(strength * 0.35).to_fixed(3)})")
  light.add_color_stop(1, "rgb({rgb} / 0)")
  pen.fill_style = light
  pen.fill_rect(x - radius, y - radius, 2.0 * radius, 2.0 * radius)
}

// A paint that goes from one color at one height to another at another.
pub fn fade(pen: Pen, from_y: F64, from: Str, to_y: F64, to: Str) -> CanvasGradient {
  paint = pen.create_linear_gradient(0, from_y, 0, to_y)
  paint.add_color_stop(0, from)
  paint.add_color_stop(1, to)
  paint
}
