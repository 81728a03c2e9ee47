// Where the camera should be on the title, during the climb and at the top.
import ./rules/game { Game }
import ./rules/sight { Sight }
import ./rules/steps { tower_width }
import ./rules/storeys { Storey }
import ./paint/camera { Bounds, Camera, Screen, drawn_at, following, pixels }

// results.css gives the results this much of the window: a column, or on a tall screen a share of
// its height.
const panel_width = 400.0
const panel_share = 0.42

// What the player is looking at, once the tower can be seen.
pub type Focus = tower | storey(Storey) | landing(Int)

pub fn on_her(game: Game, lag: F64, screen: Screen) -> Camera {
  (x, y) = drawn_at(game.climber.body, lag)
  following(x, y, game.climber.facing, screen)
}

// This keeps her clear of the title, which is at the left or the top.
pub fn beside_title(game: Game, screen: Screen) -> Camera {
  camera = on_her(game, 0.0, screen)
  if is_tall(screen) {
    return Camera { ..camera, y: 0.38 * screen.height / camera.zoom }
  }

  clear_of_words = min(600.0, 0.75 * screen.width) - screen.width / 2.0
  Camera { ..camera, x: min(camera.x, pixels(game.climber.body.x) - clear_of_words / camera.zoom) }
}

pub fn beside_results(game: Game, focus: Focus, screen: Screen) -> Camera {
  tower = Sight.of(game).tower else panic("the results only come once the climb is won")
  subject = match focus {
    :tower => wall_to_wall(-110.0, pixels(tower.height()) + 250.0)
    :storey(storey) => {
      floors = tower.steps.filter(step => step.is_floor())
      wall_to_wall(
        pixels(floors[Int(storey)].top) - 50.0,
        pixels(floors[Int(storey) + 1].top) + 90.0,
      )
    }
    :landing(index) => {
      place = game.landings_on_faith[index].place
      (x, y) = (pixels(place.x), pixels(place.y))
      Bounds { left: x - 280.0, right: x + 280.0, bottom: y - 170.0, top: y + 170.0 }
    }
  }

  fitting(subject, screen)
}

fn wall_to_wall(bottom: F64, top: F64) -> Bounds {
  Bounds { left: -90.0, right: pixels(tower_width) + 90.0, bottom, top }
}

fn is_tall(screen: Screen) -> Bool { screen.height >= screen.width }

// Fits all of `subject` in the part of the screen that the results leave free.
fn fitting(subject: Bounds, screen: Screen) -> Camera {
  covered_width = if is_tall(screen) { 0.0 } else { min(panel_width, screen.width / 2.0) }
  covered_height = if is_tall(screen) { panel_share * screen.height } else { 0.0 }
  zoom = min(
    (screen.width - covered_width) / (subject.right - subject.left),
    (screen.height - covered_height) / (subject.top - subject.bottom),
  )

  x = (subject.left + subject.right + covered_width / zoom) / 2.0
  y = (subject.bottom + subject.top - covered_height / zoom) / 2.0
  Camera { x, y, zoom }
}
