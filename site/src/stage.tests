import test_tabs { BrowserTab, css, role, wait }
import ./canvas { brightness }
import ./player { Player }
import ./tabs { begin, hold, life_size, resize, thumbnail }

with test_tabs

test "during the climb a dry step looks like the empty air, and a wet one shines" {
  tab = begin()

  // This shows the tower from 74 to 574 across, and up to 870, pixel for pixel.
  tab.resize(500, 1400)
  wait(3s)
  wet_step = tab.color_at(role(:img), 400.0 - 74.0, 870.0 - 47.5)
  expect brightness(wet_step) > 300

  // The second step of the Gutters is dry. It's 477 up, and begins 480 across.
  for y in [476.5, 470.0] {
    dry_step = tab.color_at(role(:img), 530.0 - 74.0, 870.0 - y)
    air = tab.color_at(role(:img), 130.0 - 74.0, 870.0 - y)
    expect (brightness(dry_step) - brightness(air)).abs() <= 3
  }
}

// While she stands on step 9 the middle of the screen is 493 up, so step 10 is 16 pixels below it.
fn does_next_step_show(tab: BrowserTab) -> Bool {
  brightness(tab.color_at(role(:img), 60.0 + 530.0, 280.0 + 16.5)) > 150
}

test "a spin shows a dry step until it dries, and after that she lands there on faith" {
  set_time_limit(5m)
  tab = begin(size: thumbnail)
  var player = Player.in_tower(tab, 1)
  player.fill_spin_and_spill()
  player.climb_to(9)
  resize(tab, life_size)
  expect tab.texts(css(".storey p, .storey h1")) == ["Storey 2 of 5", "The Gutters"]
  tab.press("down")
  wait(3s)
  hold(tab, "right", 200ms)
  wait(500ms)
  expect not does_next_step_show(tab)

  tab.press("x")
  wait(2s)
  expect does_next_step_show(tab)
  wait(11s)
  expect does_next_step_show(tab)
  wait(4s)
  expect not does_next_step_show(tab) and tab.texts(css(".faith")) == ["0 on faith"]

  tab.press("space")
  hold(tab, "right", 500ms)
  wait(500ms)
  expect tab.texts(css(".faith")) == ["1 on faith"]
}
