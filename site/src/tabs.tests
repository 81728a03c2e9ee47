// Helpers that open the page in a tab, and hold its keys.
import test_tabs { BrowserTab, open_blank_tab, wait }

// At this size a pixel of the tower is a pixel of the screen, and the whole width is in view.
pub const life_size = (1000, 560)

// This is quick to draw, which suits a long climb or a long wait.
pub const thumbnail = (250, 140)

// The label of the pad's strip for left and right.
pub const steering = "Walk left or right"

// The title has been showing for 200 ms. The frames are few, so that the tests are quick.
pub fn open_title(
  address: Str = "/",
  size: (Int, Int) = life_size,
  is_touch: Bool = false,
) -> BrowserTab {
  tab = open_blank_tab()
  if is_touch { tab.add_touch_screen() }
  resize(tab, size)
  tab.set_frame_rate(20)
  tab.visit(address)
  wait(200ms)
  tab
}

pub fn begin(
  address: Str = "/",
  size: (Int, Int) = life_size,
  is_touch: Bool = false,
) -> BrowserTab {
  tab = open_title(address, size, is_touch)
  if is_touch { tab.tap("Begin the climb") } else { tab.click("Begin the climb") }
  tab
}

// The camera has had time to come over from where the title put it.
pub fn settled_by_touch(size: (Int, Int), address: Str = "/") -> BrowserTab {
  tab = begin(address, size, is_touch: true)
  wait(2s)
  tab
}

pub fn resize(tab: BrowserTab, size: (Int, Int)) { tab.resize(size.0, size.1) }

pub fn hold(tab: BrowserTab, key: Str, time: Duration) {
  tab.key_down(key)
  wait(time)
  tab.key_up(key)
}
