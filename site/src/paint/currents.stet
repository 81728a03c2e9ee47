// The draughts, by daylight. Each is a pale box as far as it reaches, with an arrow in it.
import browser
import math { pi }
import ../rules/draught { Draught, crown_height }
import ./brush { Pen, add_line, stroke_with }
import ./camera { pixels }

const mint = "#8dffd2"
const haze = "rgb(90 255 200 / 0.3)"

// `unit` is the size of one of the screen's pixels, which keeps the lines readable from far off.
pub fn paint_draught(pen: Pen, draught: Draught, unit: F64) {
  (left, bottom) = (pixels(draught.left), pixels(draught.bottom))
  (width, height) = (pixels(draught.right) - left, pixels(draught.top) - bottom)
  (x, y) = (left + width / 2.0, bottom + height / 2.0)
  pen.begin_path()
  pen.rect(left, bottom, width, height)
  pen.fill_style = haze
  pen.fill()
  stroke_with(pen, "rgb(141 255 210 / 0.6)", unit)

  boldness = max(2.2 * unit, 5.0)
  across = if draught.way > 0 { 0.0 } else { pi }
  if draught.kind == :side {
    paint_arrow(pen, x, y, across, 0.62 * width, 32.0, boldness)
    return
  }

  // From close by, a small arrow shows how the top of an updraught spills over.
  paint_arrow(pen, x, y, pi / 2.0, 0.66 * height, 23.0, boldness)
  if unit < 2.5 {
    paint_arrow(pen, x, bottom + height - pixels(crown_height) / 2.0, across, 44.0, 4.0, 1.6)
  }
}

// `x` and `y` are its middle, and `barb` is how far its head spreads to each side.
fn paint_arrow(pen: Pen, x: F64, y: F64, angle: F64, length: F64, barb: F64, boldness: F64) {
  tip = length / 2.0
  pen.save()
  pen.translate(x, y)
  pen.rotate(angle)
  pen.begin_path()
  add_line(pen, -tip, 0.0, tip, 0.0)
  add_line(pen, tip - 1.2 * barb, barb, tip, 0.0)
  pen.line_to(tip - 1.2 * barb, -barb)
  stroke_with(pen, mint, boldness)
  pen.restore()
}
