import test_tabs { BrowserTab, open_tab, role, wait }

with test_tabs

// At this size a pixel of the tower is a pixel of the screen, and the whole width is in view.
fn open_tower() -> BrowserTab {
  tab = open_tab("/")
  tab.resize(1000, 560)
  wait(2s)
  tab
}

// Whether her yellow coat shows over this place on the ground, which is 450 pixels down the screen.
fn is_her_at(tab: BrowserTab, x: F64) -> Bool {
  color = tab.color_at(role(:img), 60.0 + x, 450.0 - 12.0)
  color.r > 220 and color.g > 150 and color.b < 100
}

test "she walks while a key is held, and stops when it's let go" {
  tab = open_tower()
  expect is_her_at(tab, 284.0)
  tab.key_down("left")
  wait(1s)
  tab.key_up("left")
  wait(1s)

  // A second of running takes her 60 ticks of 3.2 pixels.
  expect is_her_at(tab, 284.0 - 192.0) and not is_her_at(tab, 284.0)
}
