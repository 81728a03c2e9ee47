// Helpers for the tests that play the page.
import test_tabs { BrowserTab, TestColor, open_blank_tab, role, wait }
import ./rules/autopilot { next_stride }
import ./rules/builder
import ./rules/climber { Stride }
import ./rules/game { Controls, Game }

// At this size a pixel of the tower is a pixel of the screen, and the whole width is in view. The
// frames are few, so that the tests are quick.
pub fn open_tower(address: Str = "/") -> BrowserTab {
  tab = open_blank_tab()
  tab.resize(1000, 560)
  tab.set_frame_rate(20)
  tab.visit(address)
  wait(200ms)
  tab
}

pub fn begin() -> BrowserTab {
  tab = open_tower()
  tab.click("Begin the climb")
  tab
}

pub fn hold(tab: BrowserTab, key: Str, time: Duration) {
  tab.key_down(key)
  wait(time)
  tab.key_up(key)
}

// The color at a place in the tower, while she's low enough for the camera to rest on the ground.
pub fn color_near_ground(tab: BrowserTab, x: F64, y: F64) -> TestColor {
  tab.color_at(role(:img), 60.0 + x, 450.0 - y)
}

// Whether her yellow coat shows just over this place.
pub fn is_her_at(tab: BrowserTab, x: F64, y: F64 = 0.0) -> Bool {
  color = color_near_ground(tab, x, y + 12.0)
  color.r > 220 and color.g > 150 and color.b < 120
}

// Climbs tower 1 to the roof by the keys, and returns the game as the rules say that it went.
pub fn climb_to_roof(tab: BrowserTab) -> Game {
  (spells, game) = plan_climb()
  var held = List<Text>()
  for spell in spells {
    for key in held.filter(key => not spell.keys.has(key)) { tab.key_up(key) }
    for key in spell.keys.filter(key => not held.has(key)) { tab.key_down(key) }
    held = spell.keys
    wait(50ms * spell.frames)
  }

  for key in held { tab.key_up(key) }
  game
}

// Some frames for which the same keys are held.
data Spell { keys: List<Text>, frames: Int }

// The autopilot plays as the page will be played, with three ticks to each frame.
fn plan_climb() -> (List<Spell>, Game) {
  var game = Game(builder.build(1))
  for _ in 0..240 { game.idle() }
  var spells: List<Spell> = [Spell { keys: [], frames: 0 }]
  while not game.is_won() {
    expect game.now < 9000
    stride = next_stride(game)

    // One long press of Space both jumps and floats.
    was_held = spells[spells.size - 1].keys.has("space")
    jumps = stride.jumps and not was_held
    floats = jumps or (stride.floats and was_held)
    for tick in 0..3 {
      game.advance(Controls { stride: Stride { ..stride, jumps: jumps and tick == 0, floats } })
    }

    var keys = List<Text>()
    if stride.heading != 0 {
      keys.push(if stride.heading < 0 { "left" } else { "right" })
    }

    if floats { keys.push("space") }
    if keys != spells[spells.size - 1].keys { spells.push(Spell { keys, frames: 0 }) }
    spells[spells.size - 1].frames += 1
  }

  (spells, game)
}
