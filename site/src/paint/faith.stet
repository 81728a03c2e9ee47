// Paints the landings that were made on faith.
import browser
import math { pi }
import ../rules/game { Landing }
import ./brush { Pen, add_dot, glow, noise, stroke_with }
import ./camera { pixels }

const gold = "#ffc94a"
pub const sparkle_ticks = 60.0

// In the dark, a landing on faith gives a burst of sparks and leaves nothing behind.
pub fn paint_sparkle(pen: Pen, landing: Landing, age: F64) {
  if age >= sparkle_ticks { return }
  progress = max(age, 0.0) / sparkle_ticks
  (x, y) = (pixels(landing.place.x), pixels(landing.place.y))
  glow(pen, x, y + 20.0, 60.0 + 60.0 * progress, "255 201 74", 0.4 * (1.0 - progress))
  pen.begin_path()
  for spark in 0..9 {
    angle = pi * (F64(spark) + 0.5) / 9.0
    reach = (36.0 + 34.0 * noise(spark + landing.step)) * progress.sqrt()
    add_star(pen, x + reach * angle.cos(), y + reach * angle.sin(), 6.0 * (1.0 - progress))
  }

  pen.fill_style = gold
  pen.fill()
}

// By daylight each one is a numbered star over the spot, at the end of the jump that led there.
// `unit` is the size of one of the screen's pixels, which keeps them readable from far off.
// She's on the `roof`, so a star that would reach over it sits lower.
pub fn paint_landing(pen: Pen, landing: Landing, number: Int, unit: F64, roof: F64) {
  pen.begin_path()
  for point in landing.path { pen.line_to(pixels(point.x), pixels(point.y)) }
  pen.set_line_dash([0.1, 4.5 * unit])
  stroke_with(pen, gold, 2.2 * unit)
  pen.set_line_dash(List<F64>())

  pen.save()
  size = unit.clamp(1.15, 3.8)
  pen.translate(pixels(landing.place.x), min(pixels(landing.place.y), roof - 25.0 * size))
  pen.scale(size, -size)
  glow(pen, 0.0, -10.0, 26.0, "255 201 74", 0.55)
  pen.begin_path()
  add_star(pen, 0.0, -12.0, 13.0)
  add_dot(pen, 0.0, -12.0, 7.0)
  pen.fill_style = gold
  pen.fill()
  pen.font = "bold 9px system-ui, sans-serif"
  pen.text_align = :center
  pen.fill_style = "#2b1c00"
  pen.fill_text("{number}", 0, -8.8)
  pen.restore()
}

// A star with four points.
fn add_star(pen: Pen, x: F64, y: F64, radius: F64) {
  waist = radius * 0.16
  pen.move_to(x + radius, y)
  pen.quadratic_curve_to(x + waist, y + waist, x, y + radius)
  pen.quadratic_curve_to(x - waist, y + waist, x - radius, y)
  pen.quadratic_curve_to(x - waist, y - waist, x, y - radius)
  pen.quadratic_curve_to(x + waist, y - waist, x + radius, y)
}
