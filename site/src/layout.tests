// Measures the page in windows of all the sizes that README.md allows.
import random
import test_tabs { BoundingBox, BrowserTab, css, role, wait }
import ./canvas { her_box, is_coat }
import ./paint/camera { Screen, following }
import ./player { Player }
import ./rules/hints { Hint }
import ./tabs { begin, open_title, resize, settled_by_touch, thumbnail }

with test_tabs

const buttons = ".steering span, .actions button, .buttons button"

// The smallest windows, and others that are drawn at random. Most are near the limits.
fn window_sizes() -> List<(Int, Int)> {
  var rng = random.new(1)
  [(206, 457), (360, 380), (480, 320)].flat_map(((width, height)) => {
    var sizes: List<(Int, Int)> = [(width, height)]
    for most in [10, 25, 50, 75, 100, 150, 200, 300, 500, 900] {
      (wider, taller) = (width + rng.below(most), height + rng.below(most))
      sizes.extend([(wider, height), (width, taller), (wider, taller)])
    }

    sizes
  })
}

fn in_each_window(tab: BrowserTab, is_touch: Bool, check: fn(Screen)) {
  for (width, height) in window_sizes() {
    tab.resize(width, height)
    check(Screen { width: F64(width), height: F64(height), is_touch })
  }
}

fn is_on(box: BoundingBox, screen: Screen) -> Bool {
  box.x >= 0.0
    and box.x + box.width <= screen.width
    and box.y >= 0.0
    and box.y + box.height <= screen.height
}

// The pairs of these boxes that overlap.
fn clashes(boxes: [BoundingBox]) -> List<(BoundingBox, BoundingBox)> {
  var pairs = List<(BoundingBox, BoundingBox)>()
  for index, box in boxes {
    for other in boxes[..index] {
      if box.overlaps(other) { pairs.push((other, box)) }
    }
  }

  pairs
}

test "a small phone has all of its controls and figures, and the hint leaves her in view" {
  set_time_limit(3m)
  (width, height) =
    each((206, 457), (240, 533), (260, 563), (360, 400), (390, 380), (412, 420), (480, 320))
  tab = settled_by_touch((width, height))
  screen = Screen { width: F64(width), height: F64(height), is_touch: true }
  parts = tab.bounding_boxes(css("{buttons}, .figures p, .hint"))
  expect parts.size == 11 and parts.filter(box => not is_on(box, screen)) == []
  expect clashes(parts + [her_box(284.0, 0.0, 1, screen)]) == []
  expect clashes(parts + [her_box(440.0, 0.0, 1, screen)]) == []

  // Her coat is 15 pixels over her feet.
  her = her_box(284.0, 0.0, 1, screen)
  (x, y) = (her.x + her.width / 2.0, her.y + her.height * 57.0 / 72.0)
  expect is_coat(tab.color_at(role(:img), x, y))
  tab.tap("Jump, and hold to float")
  wait(350ms)
  expect not is_coat(tab.color_at(role(:img), x, y))
}

// Wherever she stands, with the camera settled. From 100 pixels up, it rises with her.
fn places() -> List<(F64, F64, Int)> {
  [0.0, 48.0, 80.0, 100.0, 2000.0].flat_map(y => {
    List.filled_by(45, index => F64(20 * index)).flat_map(x => [(x, y, -1), (x, y, 1)])
  })
}

// All that an arrow could cover while she stands there. The next step is 12 to 136 pixels over her,
// or 48 over the ground.
fn arrow_boxes(x: F64, y: F64, facing: Int, screen: Screen) -> List<BoundingBox> {
  camera = following(x, y, facing, screen)
  view = camera.bounds(screen)
  (lowest, highest) = if y == 0.0 { (48.0, 48.0) } else { (y + 12.0, y + 136.0) }
  at_left = BoundingBox {
    x: 0.0,
    y: (view.top - highest) * camera.zoom - 14.0,
    width: 28.0,
    height: (highest - lowest) * camera.zoom + 28.0,
  }

  var boxes = List<BoundingBox>()
  if view.left > 0.0 { boxes.push(at_left) }
  if view.right < 880.0 {
    boxes.push(BoundingBox { ..at_left, x: screen.width - 28.0 })
  }

  boxes
}

fn expect_climb_to_fit(tab: BrowserTab, screen: Screen) {
  controls = tab.bounding_boxes(css(buttons))
  expect controls.size == if screen.is_touch { 7 } else { 2 }
  expect (screen, controls.filter(box => min(box.width, box.height) < 44.0)) == (screen, [])

  fixed = controls + tab.bounding_boxes(css(".storey p, .storey h1, .figures p"))
  parts = fixed + [tab.bounding_box(css(".hint"))]
  expect (screen, parts.filter(box => not is_on(box, screen)), clashes(parts)) == (screen, [], [])
  expect (screen, tab.overflows_horizontally(css(".storey *, .figures p, .hint")))
    == (screen, false)
  for (x, y, facing) in places() {
    her = her_box(x, y, facing, screen)
    expect (screen, x, y, parts.filter(box => box.overlaps(her))) == (screen, x, y, [])
    for arrow in arrow_boxes(x, y, facing, screen) {
      expect (screen, x, y, fixed.filter(box => box.overlaps(arrow))) == (screen, x, y, [])
    }
  }
}

// Nothing in a panel is cut off at the side, and no two of its `pieces` overlap.
fn expect_panel_to_fit(tab: BrowserTab, screen: Screen, panel: Str, pieces: Str) {
  frame = tab.bounding_box(css(panel))
  boxes = tab.bounding_boxes(css("{panel} :is({pieces})"))
  cut_off = boxes.filter(box => box.x < frame.x or box.x + box.width > frame.x + frame.width)
  spills = tab.overflows_horizontally(css("{panel}, {panel} :is({pieces})"))
  expect (screen, is_on(frame, screen), spills) == (screen, true, false)
  expect (screen, cut_off, clashes(boxes)) == (screen, [], [])
}

fn expect_results_to_fit(tab: BrowserTab, screen: Screen) {
  // The footer lies over whatever is scrolled under it, so it's measured by itself.
  expect_panel_to_fit(tab, screen, ".results", "p, h1, dt, dd, .sound, li button")
  expect_panel_to_fit(tab, screen, ".results", "footer button")
  expect tab.bounding_boxes(css("footer button")).all(box => is_on(box, screen))

  // Figures that touch would read as one number.
  figures = tab.bounding_boxes(css(".results dl > div"))
  expect (screen, clashes(figures.map(box => BoundingBox { ..box, width: box.width + 8.0 })))
    == (screen, [])
}

test "in any window the title and the pause menu can be read" {
  set_time_limit(10m)
  is_touch = each(true, false)
  tab = open_title("/?tower=999", thumbnail, is_touch)
  in_each_window(tab, is_touch, screen => {
    expect_panel_to_fit(tab, screen, ".title", "p, h1, button, dt, dd")
  })

  tab.click("Begin the climb")
  tab.click("Pause")
  wait(1s)
  in_each_window(tab, is_touch, screen => {
    expect_panel_to_fit(tab, screen, ".pause", "p, h2, button, dt, dd, label")
  })
}

// The climb is slow to play, so this one test has the results too.
test "in any window all of the climb is in view and apart, and the results can be read" {
  set_time_limit(15m)
  is_touch = each(true, false)
  tab = begin("/", thumbnail, is_touch)
  var player = Player.in_tower(tab, 1)
  player.fill_spin_and_spill()

  // These have the longest storey's name, and two digits on faith. An empty spin brings the
  // longest hint.
  expect Hint.all.max_by(hint => hint.text.size) == Hint.nothing_to_throw
  for (step, storey) in [(17, "The Long Gallery"), (33, "The Drying Loft")] {
    resize(tab, thumbnail)
    player.climb_to(step)
    player.show_frame(["x"])
    expect tab.is_visible(storey) and tab.is_visible(Hint.nothing_to_throw.text)
    in_each_window(tab, is_touch, screen => expect_climb_to_fit(tab, screen))
  }

  resize(tab, thumbnail)
  player.climb_to(45)
  wait(7s)
  in_each_window(tab, is_touch, screen => expect_results_to_fit(tab, screen))
}
