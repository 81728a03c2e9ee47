// A player for page tests, who presses the page's keys and knows what should come of them.
import test_tabs { BrowserTab, wait }
import ./paint/camera { drawn_at }
import ./rules/autopilot { next_stride }
import ./rules/builder { TowerNumber }
import ./rules/climber { Stride }
import ./rules/game { Controls, Game }
import ./rules/situations { after_head_start }
import ./rules/steps { Step, px }
import ./tabs { resize }

// Plays a tower on a page that has just begun, and plays the same ticks by the rules in `game`.
pub type Player {
  pub readonly tab: BrowserTab,
  pub readonly game: Game,
  // The height of the middle of the screen, which trails her as the page's camera does.
  pub readonly eye_level: F64 = 170.0,
  keys: List<Text> = [],
  // The page is left to fall behind for as long as the same keys are held.
  frames_behind: Int = 0,
}

// She's at the foot of the tower that the page has open, and has done nothing yet.
pub fn Player.in_tower(tab: BrowserTab, number: TowerNumber) -> Player {
  var game = after_head_start(number)

  // The water has also had 200 ms on the title. Its timing decides where the drops go that bounce
  // off her umbrella.
  for _ in 0..12 { game.idle() }
  Player { tab, game }
}

// At the foot of tower 1, she catches 36 drops, walks off, flings 18 and spills the rest.
pub fn Player.fill_spin_and_spill(edit self) {
  for (key, frames) in [("right", 5), ("down", 110), ("left", 12), ("x", 10), ("down", 1)] {
    for _ in 0..frames { @play_frame([key]) }
  }
}

// The page draws every frame of the way, so a long climb is best made in a `thumbnail` window.
pub fn Player.climb_to(edit self, step: Int) {
  while @game.last_step < step {
    expect @game.now < 9000
    @play_frame(@keys_for_next_step())
  }

  @hold_only([])
}

pub fn Player.stand(edit self, frames: Int) {
  for _ in 0..frames { @play_frame([]) }
  @hold_only([])
}

// Resizes the window, and stands until the camera has settled in it.
pub fn Player.settle_in(edit self, size: (Int, Int)) {
  resize(@tab, size)
  @stand(50)
}

// She ends within 10 pixels of `x`, facing the way that she came, and the camera settles.
pub fn Player.walk_to(edit self, x: Int) {
  key = if x * px < @game.climber.body.x { "left" } else { "right" }
  while (@game.climber.body.x - x * px).abs() > 16 * px { @show_frame([key]) }
  @stand(40)
  expect (@game.climber.body.x - x * px).abs() < 10 * px
}

// She stops just short of that end of the step, and the camera settles.
pub fn Player.walk_to_end(edit self, step: Step, key: Text) {
  end = if key == "left" { step.left } else { step.right }
  @stand(4)
  while (@game.climber.body.x - end).abs() > 26 * px { @show_frame([key]) }
  @stand(30)
}

// Plays one frame, and lets the page draw it.
pub fn Player.show_frame(edit self, keys: [Text]) {
  @play_frame(keys)
  @hold_only(keys)
}

pub fn Player.keys_for_next_step(self) -> List<Text> { autopilot_keys(@game, @keys.has("space")) }

// One long press of Space both jumps and floats, so it's let go before the next jump.
fn autopilot_keys(game: Game, is_space_down: Bool) -> List<Text> {
  stride = next_stride(game)
  var keys = List<Text>()
  if stride.heading != 0 {
    keys.push(if stride.heading < 0 { "left" } else { "right" })
  }

  if (if is_space_down { stride.floats } else { stride.jumps }) { keys.push("space") }
  keys
}

// Plays as the page will be played, with three ticks to each frame.
fn Player.play_frame(edit self, keys: [Text]) {
  pressed = keys.filter(key => not @keys.has(key))
  heading = if keys.has("left") { -1 } else if keys.has("right") { 1 } else { 0 }
  stride = Stride { heading, floats: keys.has("space") }
  @game.advance(Controls {
    stride: Stride { ..stride, jumps: pressed.has("space") },
    turns: pressed.has("down"),
    spins: pressed.has("x"),
  })

  for _ in 0..2 { @game.advance(Controls { stride }) }
  (_, height) = drawn_at(@game.climber.body, 1.0)
  @eye_level += (max(height + 70.0, 170.0) - @eye_level) * (1.0 - (-3.5 * 0.05).exp())

  if keys != @keys { @hold_only(keys) }
  @frames_behind += 1
}

// Lets the page catch up, and then changes the keys.
fn Player.hold_only(edit self, keys: [Text]) {
  wait(50ms * @frames_behind)
  @frames_behind = 0
  for key in @keys.filter(key => not keys.has(key)) { @tab.key_up(key) }
  for key in keys.filter(key => not @keys.has(key)) { @tab.key_down(key) }
  @keys = keys
}
