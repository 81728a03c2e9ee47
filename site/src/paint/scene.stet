// Puts a frame together, and keeps what has to carry over from one frame to the next.
import browser
import ../rules/game { Game, ticks_in_a_second }
import ./brush { Pen }
import ./camera { Camera, Screen, drawn_at, easing, following }
import ./drips { paint_leaks, paint_water }
import ./figure { Pose, paint_climber }
import ./night { paint_dark, paint_mist, paint_pool }

pub data Scene { camera: Camera, pose: Pose = Pose {} }

pub fn Scene.new(game: Game, screen: Screen) -> Scene {
  Scene { camera: on_her(game, 0.0, screen) }
}

fn on_her(game: Game, lag: F64, screen: Screen) -> Camera {
  (x, y) = drawn_at(game.climber.body, lag)
  following(x, y, game.climber.facing, screen)
}

pub fn Scene.advance(edit self, game: Game, lag: F64, screen: Screen, seconds: F64) {
  @camera = @camera.toward(on_her(game, lag, screen), easing(3.5, seconds))
  @pose.advance(game, seconds)
}

// `sharpness` is how many of the canvas's pixels there are to one of the screen's.
pub fn Scene.paint(self, pen: Pen, game: Game, lag: F64, screen: Screen, sharpness: F64) {
  view = @camera.bounds(screen)
  scale = @camera.zoom * sharpness
  pen.set_transform(scale, 0, 0, -scale, -view.left * scale, view.top * scale)
  pen.line_cap = :round
  pen.line_join = :round

  seconds = (F64(game.now) - lag) / F64(ticks_in_a_second)
  paint_dark(pen, view)
  paint_mist(pen, view, seconds)
  if view.bottom < 0.0 { @paint_reflection(pen, game, lag, seconds) }
  paint_pool(pen, view, seconds)
  paint_leaks(pen, view, game.tower.leaks, game.now)
  paint_climber(pen, game, @pose, lag, seconds)
  paint_water(pen, view, game.water, game.now, lag)
}

fn Scene.paint_reflection(self, pen: Pen, game: Game, lag: F64, seconds: F64) {
  pen.save()
  pen.transform(1, 0, 0.06 * (seconds * 2.0).sin_full_range(), -0.8, 0, 0)
  pen.global_alpha = 0.7
  paint_climber(pen, game, @pose, lag, seconds)
  pen.restore()
}
