// Helpers for the tests that play the page.
import test_tabs { BrowserTab, TestColor, open_blank_tab, role, wait }
import ./rules/autopilot { next_stride }
import ./rules/builder
import ./rules/climber { Stride }
import ./rules/game { Controls, Game }

// At this size a pixel of the tower is a pixel of the screen, and the whole width is in view. The
// frames are few, so that the tests are quick.
pub fn open_tower(address: Str = "/") -> BrowserTab {
  tab = open_blank_tab()
  tab.resize(1000, 560)
  tab.set_frame_rate(20)
  tab.visit(address)
  wait(200ms)
  tab
}

pub fn begin() -> BrowserTab {
  tab = open_tower()
  tab.click("Begin the climb")
  tab
}

pub fn hold(tab: BrowserTab, key: Str, time: Duration) {
  tab.key_down(key)
  wait(time)
  tab.key_up(key)
}

// The color at a place in the tower, while she's low enough for the camera to rest on the ground.
fn color_near_ground(tab: BrowserTab, x: F64, y: F64) -> TestColor {
  tab.color_at(role(:img), 60.0 + x, 450.0 - y)
}

pub fn brightness(color: TestColor) -> Int { color.r + color.g + color.b }

// Whether her yellow coat shows just over this place.
pub fn is_her_at(tab: BrowserTab, x: F64, y: F64 = 0.0) -> Bool {
  color = color_near_ground(tab, x, y + 12.0)
  color.r > 220 and color.g > 150 and color.b < 120
}

// Climbs tower 1 up to a step by the keys, and returns the game as the rules say that it went. It
// leaves the window small, which is quicker to draw.
pub fn climb_to(tab: BrowserTab, step: Int) -> Game {
  tab.resize(250, 140)
  (spells, game) = plan_climb(step)
  var held = List<Text>()
  for spell in spells {
    for key in held.filter(key => not spell.keys.has(key)) { tab.key_up(key) }
    for key in spell.keys.filter(key => not held.has(key)) { tab.key_down(key) }
    held = spell.keys
    wait(50ms * spell.frames)
  }

  for key in held { tab.key_up(key) }
  game
}

// Some frames for which the same keys are held.
data Spell { keys: List<Text>, frames: Int }

// She first fills the umbrella at the foot of the stairs, walks off, spins once and spills the
// rest.
const opening: List<Spell> = [
  Spell { keys: ["right"], frames: 5 },
  Spell { keys: ["down"], frames: 110 },
  Spell { keys: ["left"], frames: 12 },
  Spell { keys: ["x"], frames: 10 },
  Spell { keys: ["down"], frames: 1 },
]

fn plan_climb(step: Int) -> (List<Spell>, Game) {
  var game = Game(builder.build(1))

  // The water has had its head start, and 200 ms on the title. Its timing decides where the
  // drops go that bounce off her umbrella.
  for _ in 0..240 + 12 { game.idle() }
  var spells: List<Spell> = [Spell { keys: [], frames: 0 }]
  for spell in opening {
    for _ in 0..spell.frames { play_frame(edit game, edit spells, spell.keys) }
  }

  while game.last_step < step {
    expect game.now < 9000
    keys = autopilot_keys(game, spells[spells.size - 1].keys.has("space"))
    play_frame(edit game, edit spells, keys)
  }

  (spells, game)
}

// One long press of Space both jumps and floats, so it's let go before the next jump.
fn autopilot_keys(game: Game, is_space_down: Bool) -> List<Text> {
  stride = next_stride(game)
  var keys = List<Text>()
  if stride.heading != 0 {
    keys.push(if stride.heading < 0 { "left" } else { "right" })
  }

  if (if is_space_down { stride.floats } else { stride.jumps }) { keys.push("space") }
  keys
}

// Plays as the page will be played, with three ticks to each frame.
fn play_frame(edit game: Game, edit spells: List<Spell>, keys: [Text]) {
  pressed = keys.filter(key => not spells[spells.size - 1].keys.has(key))
  heading = if keys.has("left") { -1 } else if keys.has("right") { 1 } else { 0 }
  stride = Stride { heading, floats: keys.has("space") }
  game.advance(Controls {
    stride: Stride { ..stride, jumps: pressed.has("space") },
    turns: pressed.has("down"),
    spins: pressed.has("x"),
  })

  for _ in 0..2 { game.advance(Controls { stride }) }

  if keys != spells[spells.size - 1].keys { spells.push(Spell { keys, frames: 0 }) }
  spells[spells.size - 1].frames += 1
}
