// The sizes of window that the page is measured in.
import random
import test_tabs { BrowserTab }
import ./paint/camera { Screen }
import ./tabs { resize }

// Common phones and tablets.
pub const upright_devices: List<(Int, Int)> = [
  (320, 568), (360, 640), (360, 800), (375, 667), (390, 800), (560, 1000), (768, 1024),
]

pub fn devices_either_way_up() -> List<(Int, Int)> {
  upright_devices.flat_map(((short, long)) => [(short, long), (long, short)])
}

// Phones with their page zoom turned up, and halves of phones' screens.
pub const cramped_windows: List<(Int, Int)> = [
  (206, 457), (240, 533), (260, 563), (360, 400), (390, 380), (412, 420), (480, 320),
]

// The smallest windows that README.md allows, and others that are drawn at random. Most are near
// those limits.
fn windows_near_the_limits() -> List<(Int, Int)> {
  var rng = random.new(1)
  [(206, 457), (360, 380), (480, 320)].flat_map(((width, height)) => {
    var sizes: List<(Int, Int)> = [(width, height)]
    for most in [10, 25, 50, 75, 100, 150, 200, 300, 500, 900] {
      (wider, taller) = (width + rng.below(most), height + rng.below(most))
      sizes.extend([(wider, height), (width, taller), (wider, taller)])
    }

    sizes
  })
}

// All of the above, with a narrow phone, a short one and a laptop.
pub fn every_window() -> List<(Int, Int)> {
  others: List<(Int, Int)> = [(340, 640), (740, 340), (1280, 720)]
  devices_either_way_up() + cramped_windows + windows_near_the_limits() + others
}

pub fn screen_of(size: (Int, Int), is_touch: Bool) -> Screen {
  Screen { width: F64(size.0), height: F64(size.1), is_touch }
}

// `is_touch` says how the tab was opened.
pub fn in_each(tab: BrowserTab, sizes: [(Int, Int)], is_touch: Bool, check: fn(Screen)) {
  for size in sizes {
    resize(tab, size)
    check(screen_of(size, is_touch))
  }
}
