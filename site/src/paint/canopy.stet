// Paints the umbrella, either way up, and the water in it.
import browser
import math { pi }
import ../rules/umbrella { Umbrella, capacity, rim_height, rim_radius }
import ./brush { Pen, add_line, fade, glow, red, stroke_with }
import ./camera { pixels }
import ./figure { Pose }

const panel_count = 6
const dome_height = 17.0

pub fn paint_umbrella(pen: Pen, umbrella: Umbrella, facing: Int, pose: Pose, seconds: F64) {
  radius = pixels(rim_radius) + 3.0 * pose.billow
  rim = pixels(rim_height) + 1.0 - 6.0 * pose.flip
  dome = (dome_height + 3.0 * pose.billow + 7.0 * pose.lifted) * pose.flip
  hand = 8.0 * F64(facing) * pose.twirl.cos()
  pen.begin_path()
  add_line(pen, hand, 19.0, 0.0, rim + dome + 3.5 * max(pose.flip, 0.0))
  stroke_with(pen, "#cdbfae", 1.3)

  pen.save()
  pen.translate(0, rim)
  paint_panels(pen, radius, dome, pose)
  if umbrella.held > 0 and pose.flip < -0.5 {
    paint_load(pen, radius, -dome, F64(umbrella.held) / F64(capacity), seconds)
  }

  pen.restore()
}

// Each panel lies between two ribs. They slide round as she spins, and those behind have no width.
fn paint_panels(pen: Pen, radius: F64, dome: F64, pose: Pose) {
  wedge = pi / F64(panel_count)
  shift = pose.twirl.floor_mod(2.0 * wedge)
  for panel in -2..panel_count {
    from = -radius * (F64(panel) * wedge + shift).clamp(0.0, pi).cos()
    to = -radius * (F64(panel + 1) * wedge + shift).clamp(0.0, pi).cos()
    pen.begin_path()
    pen.move_to(0, dome)
    pen.bezier_curve_to(from * 0.55, dome, from, dome * 0.55, from, 0)
    pen.quadratic_curve_to((from + to) / 2.0, (to - from) * 0.3 * pose.flip, to, 0)
    pen.bezier_curve_to(to, dome * 0.55, to * 0.55, dome, 0, dome)
    pen.fill_style = if panel % 2 == 0 { red } else { "#b92f35" }
    pen.fill()
  }
}

// The water shows through the cloth, as deep as the bowl is full.
fn paint_load(pen: Pen, radius: F64, depth: F64, fullness: F64, seconds: F64) {
  level = -depth * (0.8 - 0.68 * fullness)
  slosh = (seconds * 6.0).sin_full_range() * 1.1
  glow(pen, 0.0, level, 20.0 + 22.0 * fullness, "90 190 255", 0.4)
  pen.begin_path()
  pen.ellipse(0, 0, radius - 2.0, depth - 1.8, 0, pi, 2.0 * pi)
  pen.clip()
  pen.begin_path()
  pen.move_to(-radius, level + slosh)
  pen.line_to(radius, level - slosh)
  pen.line_to(radius, -depth)
  pen.line_to(-radius, -depth)
  pen.fill_style = fade(pen, level, "#c8f0ff", -depth, "#3d9ff0")
  pen.fill()
}
