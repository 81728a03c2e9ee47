import test_tabs { BrowserTab, TestColor, role, wait }
import ./playing { begin, climb_to_roof }
import ./rules/game { Game, Point }
import ./rules/steps { px }

with test_tabs

fn brightness(color: TestColor) -> Int { color.r + color.g + color.b }

test "during the climb a dry step looks like the empty air, and a wet one shines" {
  tab = begin()

  // This shows the tower from 74 to 574 across, and up to 870, pixel for pixel.
  tab.resize(500, 1400)
  wait(3s)
  wet_step = tab.color_at(role(:img), 400.0 - 74.0, 870.0 - 47.5)
  expect brightness(wet_step) > 300

  // The second step of the Gutters is dry. It's 477 up, and begins 480 across.
  for y in [476.5, 470.0] {
    dry_step = tab.color_at(role(:img), 530.0 - 74.0, 870.0 - y)
    air = tab.color_at(role(:img), 130.0 - 74.0, 870.0 - y)
    expect (brightness(dry_step) - brightness(air)).abs() <= 3
  }
}

// The color at a place in the whole tower, or `lift` of the screen's pixels over it. The 2,509
// pixels from the lake to the flag fill the window's 560, in the 600 that the results leave free.
fn color_by_day(tab: BrowserTab, place: Point, lift: F64 = 0.0) -> TestColor {
  zoom = 560.0 / 2509.0
  x = 300.0 + (F64(place.x / px) - 440.0) * zoom
  tab.color_at(role(:img), x, 280.0 - (F64(place.y / px) - 1144.5) * zoom - lift)
}

fn is_gold(color: TestColor) -> Bool { color.r > 230 and 170 < color.g < 225 and color.b < 110 }

fn expect_whole_staircase(tab: BrowserTab, game: Game) {
  for step in game.tower.steps {
    stone = color_by_day(tab, Point { x: step.middle(), y: step.top - 7 * px })
    expect stone.r > 150
  }

  expect color_by_day(tab, Point { x: 60 * px, y: 200 * px }).r < 60
}

fn expect_a_star_for_each_landing(tab: BrowserTab, game: Game) {
  // These are the steps that no water reaches in tower 1, if she never spins.
  dry_steps = [10, 12, 13, 15, 24, 27, 28, 29, 30, 32, 33, 34, 37, 38, 39, 41, 42, 43, 44]
  expect game.landings_on_faith.map(landing => landing.step) == dry_steps
  for landing in game.landings_on_faith {
    expect is_gold(color_by_day(tab, landing.place, lift: 15.0))
  }

  expect not is_gold(color_by_day(tab, Point { x: 356 * px, y: 48 * px }, lift: 15.0))
}

// The climb is slow to play, so this one test looks at everything that comes after it.
test "at the top the whole staircase appears, with every landing made on faith" {
  set_time_limit(10m)
  tab = begin()
  tab.resize(250, 140)
  game = climb_to_roof(tab)
  wait(7s)
  tab.resize(1000, 560)
  wait(2500ms)
  expect_whole_staircase(tab, game)
  expect_a_star_for_each_landing(tab, game)
}
