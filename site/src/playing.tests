// Helpers for the tests that play the page.
import test_tabs { BoundingBox, BrowserTab, TestColor, open_blank_tab, role, wait }
import ./paint/camera { Screen, drawn_at, following }
import ./rules/autopilot { next_stride }
import ./rules/builder
import ./rules/climber { Stride }
import ./rules/game { Controls, Game }

// At this size a pixel of the tower is a pixel of the screen, and the whole width is in view. The
// frames are few, so that the tests are quick.
pub fn open_tower(address: Str = "/") -> BrowserTab {
  tab = open_blank_tab()
  tab.resize(1000, 560)
  tab.set_frame_rate(20)
  tab.visit(address)
  wait(200ms)
  tab
}

pub fn begin(address: Str = "/") -> BrowserTab {
  tab = open_tower(address)
  tab.click("Begin the climb")
  tab
}

pub fn begin_by_touch(width: Int, height: Int, address: Str = "/") -> BrowserTab {
  tab = open_blank_tab()
  tab.add_touch_screen()
  tab.resize(width, height)
  tab.set_frame_rate(20)
  tab.visit(address)
  tab.tap("Begin the climb")
  wait(2s)
  tab
}

pub fn hold(tab: BrowserTab, key: Str, time: Duration) {
  tab.key_down(key)
  wait(time)
  tab.key_up(key)
}

// The color at a place in the tower, while she's low enough for the camera to rest on the ground.
fn color_near_ground(tab: BrowserTab, x: F64, y: F64) -> TestColor {
  tab.color_at(role(:img), 60.0 + x, 450.0 - y)
}

pub fn brightness(color: TestColor) -> Int { color.r + color.g + color.b }

// Whether her yellow coat shows just over this place.
pub fn is_her_at(tab: BrowserTab, x: F64, y: F64 = 0.0) -> Bool {
  is_coat(color_near_ground(tab, x, y + 12.0))
}

pub fn is_coat(color: TestColor) -> Bool { color.r > 220 and color.g > 150 and color.b < 120 }

// Where she and her umbrella are on the screen, once the camera has settled.
pub fn her_box(x: F64, y: F64, facing: Int, screen: Screen) -> BoundingBox {
  camera = following(x, y, facing, screen)
  view = camera.bounds(screen)
  BoundingBox {
    x: (x - 27.0 - view.left) * camera.zoom,
    y: (view.top - y - 72.0) * camera.zoom,
    width: 54.0 * camera.zoom,
    height: 72.0 * camera.zoom,
  }
}

// Climbs tower 1 up to a step by the keys, and returns the game as the rules say that it went. It
// leaves the window small, which is quicker to draw.
pub fn climb_to(tab: BrowserTab, step: Int) -> Game {
  var player = Player(tab)
  player.climb_to(step)
  player.game
}

// Plays a tower on a page that has just begun, and plays the same ticks by the rules in `game`.
pub type Player {
  pub readonly tab: BrowserTab,
  pub readonly game: Game,
  // The height of the middle of the screen, which trails her as the page's camera does.
  pub readonly eye_level: F64 = 170.0,
  keys: List<Text> = [],
  // The page is left to fall behind for as long as the same keys are held.
  frames_behind: Int = 0,
}

// She's at the foot of the tower that the page has open, and has done nothing yet.
pub fn Player.in_tower(tab: BrowserTab, number: builder.TowerNumber) -> Player {
  var player = Player { tab, game: Game.in_tower(number) }

  // The water has had its head start, and 200 ms on the title. Its timing decides where the
  // drops go that bounce off her umbrella.
  for _ in 0..240 + 12 { player.game.idle() }
  player
}

pub fn Player.new(tab: BrowserTab) -> Player {
  var player = Player.in_tower(tab, 1)

  // She first fills the umbrella at the foot of the stairs, walks off, spins once and spills the
  // rest.
  tab.resize(250, 140)
  for (key, frames) in [("right", 5), ("down", 110), ("left", 12), ("x", 10), ("down", 1)] {
    for _ in 0..frames { player.play_frame([key]) }
  }

  player
}

pub fn Player.climb_to(edit self, step: Int) {
  @tab.resize(250, 140)
  while @game.last_step < step {
    expect @game.now < 9000
    @play_frame(@keys_for_next_step())
  }

  @hold_only([])
}

pub fn Player.stand(edit self, frames: Int) {
  for _ in 0..frames { @play_frame([]) }
  @hold_only([])
}

// Plays one frame, and lets the page draw it.
pub fn Player.show_frame(edit self, keys: [Text]) {
  @play_frame(keys)
  @hold_only(keys)
}

pub fn Player.keys_for_next_step(self) -> List<Text> { autopilot_keys(@game, @keys.has("space")) }

// One long press of Space both jumps and floats, so it's let go before the next jump.
fn autopilot_keys(game: Game, is_space_down: Bool) -> List<Text> {
  stride = next_stride(game)
  var keys = List<Text>()
  if stride.heading != 0 {
    keys.push(if stride.heading < 0 { "left" } else { "right" })
  }

  if (if is_space_down { stride.floats } else { stride.jumps }) { keys.push("space") }
  keys
}

// Plays as the page will be played, with three ticks to each frame.
fn Player.play_frame(edit self, keys: [Text]) {
  pressed = keys.filter(key => not @keys.has(key))
  heading = if keys.has("left") { -1 } else if keys.has("right") { 1 } else { 0 }
  stride = Stride { heading, floats: keys.has("space") }
  @game.advance(Controls {
    stride: Stride { ..stride, jumps: pressed.has("space") },
    turns: pressed.has("down"),
    spins: pressed.has("x"),
  })

  for _ in 0..2 { @game.advance(Controls { stride }) }
  (_, height) = drawn_at(@game.climber.body, 1.0)
  @eye_level += (max(height + 70.0, 170.0) - @eye_level) * (1.0 - (-3.5 * 0.05).exp())

  if keys != @keys { @hold_only(keys) }
  @frames_behind += 1
}

// Lets the page catch up, and then changes the keys.
fn Player.hold_only(edit self, keys: [Text]) {
  wait(50ms * @frames_behind)
  @frames_behind = 0
  for key in @keys.filter(key => not keys.has(key)) { @tab.key_up(key) }
  for key in keys.filter(key => not @keys.has(key)) { @tab.key_down(key) }
  @keys = keys
}
