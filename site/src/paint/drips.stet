// Paints the water. Nothing here is given the steps, so it can only show what the water has found.
import browser
import math { pi, tau }
import ../rules/body { Body }
import ../rules/drop { Drop }
import ../rules/leak { Leak }
import ../rules/steps { tile }
import ../rules/water { Splash, Water, splash_ticks }
import ../rules/wetness { Wetness, drying_ticks, is_still_wet }
import ./brush { Pen, add_dot, fade, fill_oval, glow, noise, stroke_with }
import ./camera { Bounds, drawn_at, pixels }

const bright = "rgb(205 240 255)"
const halo = "rgb(60 160 255 / 0.16)"

pub fn paint_water(pen: Pen, view: Bounds, water: Water, now: Int, lag: F64, is_dark: Bool) {
  pen.save()

  // In the dark, water adds to the light. On sunlit stone that would turn it white, like snow.
  if is_dark { pen.global_composite_operation = :lighter }
  paint_wetness(pen, view, water.wetness, now)
  paint_drops(pen, view, water.drops, lag)
  for splash in water.splashes {
    if view.shows(pixels(splash.y)) {
      paint_splash(pen, splash, F64(now - splash.tick) + 1.0 - lag)
    }
  }

  pen.restore()
}

// A wet tile is a bright line with a sheen under it. It fades as it dries, but stays plain to see
// for as long as the rules count it as wet.
fn paint_wetness(pen: Pen, view: Bounds, wetness: Wetness, now: Int) {
  sheen = fade(pen, 0.0, "rgb(50 150 245 / 0.4)", -9.0, "rgb(30 110 220 / 0)")
  runnel = fade(pen, 0.0, "rgb(110 200 255 / 0.6)", -22.0, "rgb(50 140 240 / 0)")
  for spot, wetted_at in wetness.marks {
    (x, y) = (pixels(spot.left), pixels(spot.top))
    if not is_still_wet(wetted_at, now) or not view.shows(y) { continue }
    freshness = 1.0 - F64(now - wetted_at) / F64(drying_ticks)
    shimmer = 0.85 + 0.15 * (x * 0.11 + y + F64(now) * 0.07).sin_full_range()
    luck = noise(spot.left / tile + spot.top)
    pen.global_alpha = 0.2 + 0.7 * freshness * shimmer
    pen.translate(0, y)
    pen.fill_style = sheen
    pen.fill_rect(x, -9, pixels(tile), 9)
    pen.fill_style = "rgb(110 200 255)"
    pen.fill_rect(x, -1.4, pixels(tile), 1.4)
    if luck > 0.45 {
      // A runnel creeps down the step's face, and starts again.
      creep = (F64(now) * 0.012 + luck * 40.0).floor_mod(1.0)
      length = 2.0 + 20.0 * luck.powi(3) * freshness * creep
      pen.fill_style = runnel
      pen.fill_rect(x + 6.5 * (luck * 9.0).floor_mod(1.0), -length, 1.2, length)
    }

    pen.translate(0, -y)
  }

  pen.global_alpha = 1
}

fn paint_drops(pen: Pen, view: Bounds, drops: [Drop], lag: F64) {
  pen.begin_path()
  for drop in drops {
    (x, y) = drawn_at(drop.body, lag)
    if not view.shows(y) { continue }
    if drop.is_running() { add_bead(pen, x, y) } else { add_teardrop(pen, x, y, drop.body) }
  }

  stroke_with(pen, halo, 4.5)
  pen.fill_style = "rgb(170 226 255 / 0.85)"
  pen.fill()
}

// A running drop is a low swell on the wet line.
fn add_bead(pen: Pen, x: F64, y: F64) {
  pen.move_to(x + 4.5, y)
  pen.quadratic_curve_to(x, y + 3.6, x - 4.5, y)
}

// A drop in the air has a tail as long as it's fast.
fn add_teardrop(pen: Pen, x: F64, y: F64, body: Body) {
  (dx, dy) = (pixels(body.dx), pixels(body.dy))
  heading = dy.atan2(dx)
  tail = 3.0 + 1.7 * dx.hypot(dy)
  (tip_x, tip_y) = (x - tail * heading.cos(), y - tail * heading.sin())
  pen.move_to(tip_x, tip_y)
  pen.arc(x, y, 1.7, heading - pi / 2.0, heading + pi / 2.0)
  pen.line_to(tip_x, tip_y)
}

// A ring and a crown of spray. The spray is only for show, and is gone before it could land.
fn paint_splash(pen: Pen, splash: Splash, age: F64) {
  (x, y) = (pixels(splash.x), pixels(splash.y))
  progress = min(age / F64(splash_ticks), 1.0)
  pen.global_alpha = 1.0 - progress
  pen.begin_path()
  for speck in 0..4 {
    luck = noise(splash.tick * 7 + splash.x + speck)
    across = (F64(speck) - 1.5) * (5.0 + 6.0 * luck) * progress
    add_dot(pen, x + across, y + 2.0 + (7.0 + 15.0 * luck) * (progress * pi).sin(), 1.05)
  }

  pen.fill_style = bright
  pen.fill()
  if splash.step is none { return }

  radius = 3.0 + 11.0 * progress.sqrt()
  pen.begin_path()
  pen.ellipse(x, y + 0.5, radius, radius * 0.24, 0, 0, tau)
  stroke_with(pen, "rgb(120 200 255 / 0.45)", 0.8)
}

// All that shows of a leak is the next drop, swelling.
pub fn paint_leaks(pen: Pen, view: Bounds, leaks: [Leak], now: Int) {
  for index, leak in leaks {
    (x, y) = (pixels(leak.x), pixels(leak.y))
    if leak.is_rain() or not view.shows(y) { continue }
    swell = F64(leak.ticks_since_drip(index, now)) / F64(leak.period)
    glow(pen, x, y, 30.0, "80 175 255", 0.34)
    fill_oval(pen, x, y + 2.0, 6.0, 1.4, "rgb(150 220 255 / 0.7)")
    fill_oval(pen, x, y - swell, 2.0 + 0.6 * swell, 2.4 + 1.4 * swell, bright)
  }
}
