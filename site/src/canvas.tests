// Helpers that look for things on the canvas.
import test_tabs { BoundingBox, BrowserTab, TestColor, role }
import ./paint/camera { Screen, following }

// The color at a place in the tower, in a window of `life_size`, while she's low enough for the
// camera to rest on the ground.
fn color_near_ground(tab: BrowserTab, x: F64, y: F64) -> TestColor {
  tab.color_at(role(:img), 60.0 + x, 450.0 - y)
}

pub fn brightness(color: TestColor) -> Int { color.r + color.g + color.b }

// Whether her yellow coat shows just over this place.
pub fn is_her_at(tab: BrowserTab, x: F64, y: F64 = 0.0) -> Bool {
  is_coat(color_near_ground(tab, x, y + 12.0))
}

pub fn is_coat(color: TestColor) -> Bool { color.r > 220 and color.g > 150 and color.b < 120 }

// Where she and her umbrella are on the screen, once the camera has settled.
pub fn her_box(x: F64, y: F64, facing: Int, screen: Screen) -> BoundingBox {
  camera = following(x, y, facing, screen)
  view = camera.bounds(screen)
  BoundingBox {
    x: (x - 27.0 - view.left) * camera.zoom,
    y: (view.top - y - 72.0) * camera.zoom,
    width: 54.0 * camera.zoom,
    height: 72.0 * camera.zoom,
  }
}
