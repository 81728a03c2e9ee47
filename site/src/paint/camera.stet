// Which part of the tower is on the screen. The painters work in the tower's pixels, with y up.
import ../rules/body { Body }
import ../rules/steps { px, tower_width }
import ../rules/umbrella { rim_radius }

// However small the window is, it shows at least this much, which has room for the widest gap.
const least_width = 500.0
const least_height = 560.0

// pad.css puts a row of buttons along the bottom of a touch screen, and the spin's over its right
// end. These are in the screen's pixels, with 8 to spare.
const pad_row_height = 98.0
const spin_button_top = 166.0
const spin_button_inset = 97.0

pub data Screen { width: F64, height: F64, is_touch: Bool = false }

// `x` and `y` are the point of the tower that's in the middle of the screen.
pub data Camera { x: F64, y: F64, zoom: F64 }

pub data Bounds { left: F64, right: F64, bottom: F64, top: F64 }

pub fn pixels(length: Int) -> F64 { F64(length) / F64(px) }

// Frames fall between ticks, so a body is drawn `lag` of a tick behind where the rules have it.
pub fn drawn_at(body: Body, lag: F64) -> (F64, F64) {
  (pixels(body.x) - pixels(body.dx) * lag, pixels(body.y) - pixels(body.dy) * lag)
}

// Looks a little above her and ahead of her, but not far past a wall.
pub fn following(x: F64, y: F64, facing: Int, screen: Screen) -> Camera {
  zoom = min(screen.width / least_width, screen.height / least_height)
  middle = pixels(tower_width) / 2.0
  room = max(middle + 30.0 - screen.width / zoom / 2.0, 0.0)
  ahead = x + 40.0 * F64(facing)
  camera = Camera { x: ahead.clamp(middle - room, middle + room), y: max(y + 70.0, 170.0), zoom }
  if screen.is_touch { camera.clear_of_pad(x, y, screen) } else { camera }
}

// Looks lower, if that's needed to keep her feet over the buttons.
fn Camera.clear_of_pad(self, x: F64, y: F64, screen: Screen) -> Camera {
  inset = (@bounds(screen).right - x - pixels(rim_radius)) * @zoom
  covered = if inset < spin_button_inset { spin_button_top } else { pad_row_height }
  Camera { ..self, y: min(@y, y + (screen.height / 2.0 - covered) / @zoom) }
}

// How much of the way to its target something goes in `seconds`, at any frame rate.
pub fn easing(rate: F64, seconds: F64) -> F64 { 1.0 - (-rate * seconds).exp() }

pub fn mix(from: F64, to: F64, share: F64) -> F64 { from + (to - from) * share }

pub fn Camera.toward(self, target: Camera, share: F64) -> Camera {
  // Mixing the view's size, and not its zoom, keeps what's in both views on the screen throughout.
  zoom = 1.0 / mix(1.0 / @zoom, 1.0 / target.zoom, share)
  Camera { x: mix(@x, target.x, share), y: mix(@y, target.y, share), zoom }
}

pub fn Camera.bounds(self, screen: Screen) -> Bounds {
  (across, up) = (screen.width / @zoom / 2.0, screen.height / @zoom / 2.0)
  Bounds { left: @x - across, right: @x + across, bottom: @y - up, top: @y + up }
}

// The left and right edges in the rules' lengths. They're rounded outward, so all that shows is
// between them.
pub fn Bounds.sides(self) -> (Int, Int) {
  left = (@left * F64(px)).floor().to_int() else panic("the view is finite")
  right = (@right * F64(px)).ceil().to_int() else panic("the view is finite")
  (left, right)
}

// How far down the screen a height is, from 0 at the top to 1 at the bottom.
pub fn Bounds.share_down_to(self, y: F64) -> F64 { (@top - y) / (@top - @bottom) }

// Whether something at this height could show, allowing for its size.
pub fn Bounds.shows(self, y: F64) -> Bool { @bottom - 40.0 < y < @top + 40.0 }
