// Helpers for the tests that play the page.
import test_tabs { BrowserTab, TestColor, open_blank_tab, role, wait }

// At this size a pixel of the tower is a pixel of the screen, and the whole width is in view. The
// frames are few, so that the tests are quick.
pub fn open_tower(address: Str = "/") -> BrowserTab {
  tab = open_blank_tab()
  tab.resize(1000, 560)
  tab.set_frame_rate(20)
  tab.visit(address)
  wait(200ms)
  tab
}

pub fn begin() -> BrowserTab {
  tab = open_tower()
  tab.click("Begin the climb")
  tab
}

pub fn hold(tab: BrowserTab, key: Str, time: Duration) {
  tab.key_down(key)
  wait(time)
  tab.key_up(key)
}

// The color at a place in the tower, while she's low enough for the camera to rest on the ground.
pub fn color_near_ground(tab: BrowserTab, x: F64, y: F64) -> TestColor {
  tab.color_at(role(:img), 60.0 + x, 450.0 - y)
}

// Whether her yellow coat shows just over this place.
pub fn is_her_at(tab: BrowserTab, x: F64, y: F64 = 0.0) -> Bool {
  color = color_near_ground(tab, x, y + 12.0)
  color.r > 220 and color.g > 150 and color.b < 120
}
