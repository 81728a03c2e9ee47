// Where the camera should be on the title, during the climb and at the top.
import ../rules/game { Game }
import ../rules/steps { tower_width }
import ./camera { Bounds, Camera, Screen, drawn_at, following, pixels }

// summit.css gives the results this much of the window: a column, or on a tall screen a share of
// its height.
const panel_width = 400.0
const panel_share = 0.42

pub fn on_her(game: Game, lag: F64, screen: Screen) -> Camera {
  (x, y) = drawn_at(game.climber.body, lag)
  following(x, y, game.climber.facing, screen)
}

// This keeps her clear of the title, which is at the left or the top.
pub fn beside_title(game: Game, screen: Screen) -> Camera {
  camera = on_her(game, 0.0, screen)
  if is_tall(screen) {
    return Camera { ..camera, y: 0.38 * screen.height / camera.zoom }
  }

  clear_of_words = min(600.0, 0.75 * screen.width) - screen.width / 2.0
  Camera { ..camera, x: min(camera.x, pixels(game.climber.body.x) - clear_of_words / camera.zoom) }
}

pub fn whole_tower(game: Game, screen: Screen) -> Camera {
  top = pixels(game.tower.height()) + 250.0
  fitting(Bounds { left: -90.0, right: pixels(tower_width) + 90.0, bottom: -110.0, top }, screen)
}

fn is_tall(screen: Screen) -> Bool { screen.height >= screen.width }

// Fits all of `subject` in the part of the screen that the results leave free.
fn fitting(subject: Bounds, screen: Screen) -> Camera {
  covered_width = if is_tall(screen) { 0.0 } else { min(panel_width, screen.width / 2.0) }
  covered_height = if is_tall(screen) { panel_share * screen.height } else { 0.0 }
  zoom = min(
    (screen.width - covered_width) / (subject.right - subject.left),
    (screen.height - covered_height) / (subject.top - subject.bottom),
  )

  x = (subject.left + subject.right + covered_width / zoom) / 2.0
  y = (subject.bottom + subject.top - covered_height / zoom) / 2.0
  Camera { x, y, zoom }
}
