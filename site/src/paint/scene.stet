// Puts a frame together, and keeps what has to carry over from one frame to the next.
import browser
import ../rules/game { Landing, ticks_in_a_second }
import ../rules/sight { Sight }
import ../rules/steps { tower_width }
import ../rules/tower { Tower }
import ./brush { Pen, fade }
import ./camera { Bounds, Camera, Screen, easing, mix, pixels }
import ./currents { paint_draught }
import ./dawn { paint_dawn }
import ./drips { paint_leaks, paint_water }
import ./faith { paint_landing, paint_sparkle }
import ./figure { Pose, paint_climber }
import ./masonry { paint_tower, wall_width }
import ./night { paint_dark, paint_mist, paint_pool }

// She has the roof to herself for a moment, and then daylight takes this long to reach the ground.
const pause_on_roof_seconds = 0.7
const daybreak_seconds = 4.5

// A band of glare comes down the tower at the edge of the light.
const glare_height = 110.0

// What a frame is drawn from. `target` is where the camera is heading.
pub data Shot { screen: Screen, target: Camera, lag: F64, is_paused: Bool }

pub data Scene { camera: Camera, pose: Pose = Pose {}, seconds_on_roof: F64 = 0.0 }

pub fn Scene.advance(edit self, sight: Sight, shot: Shot, seconds: F64) {
  is_won = sight.tower is not none
  if not shot.is_paused { @pose.advance(sight, seconds) }
  if is_won { @seconds_on_roof += seconds }

  // The camera pulls back slowly at daybreak, to keep pace with the light.
  rate = if is_won { 3.5 * @daylight().powi(2) + 0.12 } else { 3.5 }
  @camera = @camera.toward(shot.target, easing(rate, seconds))
}

// This is 0 all through the climb, and 1 once the whole tower is lit.
fn Scene.daylight(self) -> F64 {
  ((@seconds_on_roof - pause_on_roof_seconds) / daybreak_seconds).clamp(0.0, 1.0)
}

// `sharpness` is how many of the canvas's pixels there are to one of the screen's.
pub fn Scene.paint(self, canvas: HTMLCanvasElement, sight: Sight, shot: Shot, sharpness: F64) {
  fit(canvas, shot.screen, sharpness)
  pen = canvas.get_context("2d") else return
  view = @camera.bounds(shot.screen)
  scale = @camera.zoom * sharpness
  pen.set_transform(scale, 0, 0, -scale, -view.left * scale, view.top * scale)
  pen.line_cap = :round
  pen.line_join = :round

  now = F64(sight.now) - shot.lag
  seconds = now / F64(ticks_in_a_second)
  if @daylight() < 1.0 { @paint_night(pen, view, sight, shot.lag, seconds) }
  if sight.tower is some(tower) and @daylight() > 0.0 { @paint_day(pen, view, tower, seconds) }
  paint_leaks(pen, view, sight.leaks, sight.now)
  paint_water(pen, view, sight.water, sight.now, shot.lag, @daylight() < 0.2)
  paint_climber(pen, sight, @pose, shot.lag, seconds)
  if sight.landings_on_faith.last() is some(latest) {
    paint_sparkle(pen, latest, now - F64(latest.tick))
  }

  if sight.tower is some(tower) and @daylight() > 0.0 {
    @paint_landings(pen, view, tower, sight.landings_on_faith)
  }
}

// Setting a canvas's size wipes it, so this only does that when the window has changed.
fn fit(canvas: HTMLCanvasElement, screen: Screen, sharpness: F64) {
  width = (screen.width * sharpness).to_int_clamped(1, 16384)
  height = (screen.height * sharpness).to_int_clamped(1, 16384)
  if canvas.width != width { canvas.width = width }
  if canvas.height != height { canvas.height = height }
}

fn Scene.paint_night(self, pen: Pen, view: Bounds, sight: Sight, lag: F64, seconds: F64) {
  paint_dark(pen, view)
  paint_mist(pen, view, seconds)
  if view.bottom > 0.0 { return }

  // Her reflection wavers in the pool.
  pen.save()
  pen.transform(1, 0, 0.06 * (seconds * 2.0).sin_full_range(), -0.8, 0, 0)
  pen.global_alpha = 0.7
  paint_climber(pen, sight, @pose, lag, seconds)
  pen.restore()
  paint_pool(pen, view, seconds)
}

// The height down to which the light has come. It starts slowly, while the camera is still close.
fn Scene.lit_down_to(self, tower: Tower) -> F64 {
  mix(pixels(tower.height()) + 230.0, -100.0, @daylight().pow(1.5))
}

fn Scene.paint_day(self, pen: Pen, view: Bounds, tower: Tower, seconds: F64) {
  paint_dawn(pen, view, pixels(tower.height()), min(@daylight() * 1.5, 1.0), seconds)
  edge = @lit_down_to(tower)
  pen.save()
  pen.begin_path()
  pen.rect(view.left, edge, view.right - view.left, max(view.top - edge, 0.0))
  pen.clip()
  paint_tower(pen, view, tower, seconds)
  for draught in tower.draughts { paint_draught(pen, draught, 1.0 / @camera.zoom) }
  if @daylight() < 1.0 {
    pen.fill_style =
      fade(pen, edge, "rgb(255 236 190 / 0.85)", edge + glare_height, "rgb(255 220 160 / 0)")
    pen.fill_rect(-wall_width, edge, pixels(tower_width) + 2.0 * wall_width, glare_height)
  }

  pen.restore()
}

// Even their glow stays under the roof, clear of her.
fn Scene.paint_landings(self, pen: Pen, view: Bounds, tower: Tower, landings: [Landing]) {
  roof = pixels(tower.height())
  pen.save()
  pen.begin_path()
  pen.rect(view.left, view.bottom, view.right - view.left, max(roof - view.bottom, 0.0))
  pen.clip()
  for index, landing in landings {
    if pixels(landing.place.y) < @lit_down_to(tower) { continue }
    paint_landing(pen, landing, index + 1, 1.0 / @camera.zoom, roof)
  }

  pen.restore()
}
