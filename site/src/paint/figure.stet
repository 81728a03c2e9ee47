// Paints the climber in her yellow raincoat. Her feet are at the origin, and she faces right.
import browser
import math { pi }
import ../rules/draught { still }
import ../rules/sight { Sight }
import ./brush { Pen, add_line, fill_oval, glow, red, stroke_with }
import ./camera { drawn_at, easing, mix, pixels }
import ./canopy { paint_umbrella }

const coat = "#ffc933"
const coat_shadow = "#e39b17"
const skin = "#ffdcc0"
const hair = "#3a2626"

// What eases from one frame to the next, where the rules change at once.
pub data Pose {
  // This is 1 when the umbrella is the right way up, and -1 when it's a bowl.
  flip: F64 = 1.0,
  billow: F64 = 0.0,
  // How much a draught has hold of her: from -1 to 1 across, and from 0 to 1 upward.
  blown: F64 = 0.0,
  lifted: F64 = 0.0,
  squash: F64 = 0.0,
  gait: F64 = 0.0,
  twirl: F64 = 0.0,
  was_standing: Bool = true,
}

pub fn Pose.advance(edit self, sight: Sight, seconds: F64) {
  (climber, umbrella) = (sight.climber, sight.water.umbrella)
  @flip = mix(@flip, if umbrella.is_upturned { -1.0 } else { 1.0 }, easing(16.0, seconds))
  is_billowing = climber.is_floating or climber.wind != still
  @billow = mix(@billow, if is_billowing { 1.0 } else { 0.0 }, easing(12.0, seconds))
  @blown = mix(@blown, F64(climber.wind.across), easing(18.0, seconds))
  @lifted = mix(@lifted, if climber.wind.lifts { 1.0 } else { 0.0 }, easing(18.0, seconds))
  has_landed = climber.is_standing() and not @was_standing
  @squash = if has_landed { 1.0 } else { mix(@squash, 0.0, easing(13.0, seconds)) }
  @was_standing = climber.is_standing()
  @gait = (@gait + pixels(climber.body.dx).abs() * 5.5 * seconds).floor_mod(2.0 * pi)

  // She always finishes a turn, however few drops it had to throw.
  turned = @twirl + 24.0 * seconds
  is_turning = umbrella.is_spinning() or (@twirl > 0.0 and turned < 2.0 * pi)
  @twirl = if is_turning { turned.floor_mod(2.0 * pi) } else { 0.0 }
}

pub fn paint_climber(pen: Pen, sight: Sight, pose: Pose, lag: F64, seconds: F64) {
  climber = sight.climber
  (x, y) = drawn_at(climber.body, lag)
  speed = pixels(climber.body.dx)
  glow(pen, x, y + 26.0, 78.0, "255 190 90", 0.13)

  pen.save()
  pen.translate(x, y)
  pen.scale(1.0 + 0.14 * pose.squash, 1.0 - 0.14 * pose.squash)
  sway = 0.07 * pose.billow * (seconds * 5.0).sin_full_range()
  pen.rotate(-0.025 * speed - 0.16 * pose.blown + sway)
  paint_umbrella(pen, sight.water.umbrella, climber.facing, pose, seconds)

  // As she turns she narrows, but never to nothing.
  width = pose.twirl.cos()
  pen.scale(F64(climber.facing) * max(width.abs(), 0.45).copysign(width), 1)
  swing = if climber.is_standing() {
    pose.gait.sin() * speed.abs() * 1.5
  } else {
    3.5 - 2.0 * pose.billow
  }

  paint_leg(pen, -2.2, -swing)
  paint_leg(pen, 2.2, swing)
  wind = (pose.blown * F64(climber.facing), pose.lifted)
  paint_scarf(pen, speed.abs() + 2.0 * pose.billow, wind, seconds)
  paint_coat(pen, 9.0 + 2.5 * pose.billow + (if pose.twirl > 0.0 { 3.5 } else { 0.0 }))
  paint_head(pen, seconds)
  pen.restore()
}

fn paint_leg(pen: Pen, hip: F64, swing: F64) {
  foot = hip + swing
  lift = 1.9 + max(swing, 0.0) * 0.35
  pen.begin_path()
  add_line(pen, hip, 12.0, foot, lift + 2.0)
  stroke_with(pen, "#5a6a94", 2.6)
  pen.begin_path()
  add_line(pen, mix(hip, foot, 0.85), lift + 3.2, foot, lift)
  pen.line_to(foot + 1.8, lift)
  stroke_with(pen, red, 3.6)
}

// It trails behind her by `rush`, which comes of her own running and floating. A draught's `wind`
// streams it out `ahead` of her or `up` past her head instead.
fn paint_scarf(pen: Pen, rush: F64, wind: (F64, F64), seconds: F64) {
  (ahead, up) = wind
  flutter = (seconds * 11.0).sin_full_range() * rush * 0.5
  hold = max(ahead.abs(), up)
  pen.begin_path()
  pen.move_to(-2, 26)
  pen.quadratic_curve_to(
    mix(-8.0 - rush * 0.5, 14.0 * ahead - 17.0 * up, hold),
    25.0 - flutter,
    mix(-9.5 - rush * 2.2, 30.0 * ahead + (flutter - 15.0) * up, hold),
    mix(17.5 + rush * 2.2 + flutter, 27.0 + 23.0 * up + flutter * 0.5, hold),
  )
  stroke_with(pen, red, 2.8)
}

fn paint_coat(pen: Pen, hem: F64) {
  pen.begin_path()
  pen.move_to(-4, 27)
  pen.quadratic_curve_to(-6.5, 20, -hem, 10)
  pen.quadratic_curve_to(0, 6.5, hem, 10)
  pen.quadratic_curve_to(6.5, 20, 4, 27)
  pen.fill_style = coat
  pen.fill()

  // Her arm reaches up to the handle.
  pen.begin_path()
  pen.move_to(-1, 22.5)
  pen.quadratic_curve_to(2, 16.5, 7, 20.5)
  stroke_with(pen, coat_shadow, 3.4)
  fill_oval(pen, 8.0, 21.5, 1.9, 1.9, skin)
  fill_oval(pen, 0.0, 26.0, 5.2, 1.8, red)
}

fn paint_head(pen: Pen, seconds: F64) {
  fill_oval(pen, -0.6, 33.2, 7.6, 7.4, coat)
  fill_oval(pen, 1.6, 33.0, 5.5, 5.6, hair)
  fill_oval(pen, 2.5, 31.7, 4.6, 4.2, skin)
  fill_oval(pen, 1.6, 30.4, 1.2, 0.8, "#ffa896")
  is_blinking = seconds.floor_mod(3.7) < 0.12
  for eye in [2.4, 5.4] {
    fill_oval(pen, eye, 32.4, 0.7, if is_blinking { 0.2 } else { 1.0 }, hair)
  }
}
