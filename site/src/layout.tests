// Everything fits, and nothing covers anything else, in every window that README.md allows.
import test_tabs { BoundingBox, BrowserTab, css, wait }
import ./boxes { box_of, clashes, climb_buttons, header_words, is_inside }
import ./canvas { her_box }
import ./paint/camera { Screen, following }
import ./player { Player }
import ./rules/hints { Hint }
import ./tabs { begin, open_title, resize, thumbnail }
import ./windows { every_window, in_each }

with test_tabs

// Wherever she stands, with the camera settled. From 100 pixels up, it rises with her.
fn places() -> List<(F64, F64, Int)> {
  [0.0, 48.0, 80.0, 100.0, 2000.0].flat_map(y => {
    List.filled_by(221, index => F64(4 * index)).flat_map(x => [(x, y, -1), (x, y, 1)])
  })
}

// All that an arrow could cover while she stands there. The next step is 12 to 136 pixels over her,
// or 48 over the ground.
fn arrow_boxes(x: F64, y: F64, facing: Int, screen: Screen) -> List<BoundingBox> {
  camera = following(x, y, facing, screen)
  view = camera.bounds(screen)
  (lowest, highest) = if y == 0.0 { (48.0, 48.0) } else { (y + 12.0, y + 136.0) }
  at_left = BoundingBox {
    x: 0.0,
    y: (view.top - highest) * camera.zoom - 14.0,
    width: 28.0,
    height: (highest - lowest) * camera.zoom + 28.0,
  }

  var boxes = List<BoundingBox>()
  if view.left > 0.0 { boxes.push(at_left) }
  if view.right < 880.0 {
    boxes.push(BoundingBox { ..at_left, x: screen.width - 28.0 })
  }

  boxes
}

fn expect_climb_to_fit(tab: BrowserTab, screen: Screen) {
  buttons = climb_buttons(tab)
  expect buttons.size == if screen.is_touch { 7 } else { 2 }
  expect (screen, buttons.filter(box => min(box.width, box.height) < 44.0)) == (screen, [])

  fixed = buttons + header_words(tab)
  parts = fixed + [tab.bounding_box(css(".hint"))]
  off_screen = parts.filter(box => not is_inside(box, box_of(screen)))
  expect (screen, off_screen, clashes(parts)) == (screen, [], [])
  expect (screen, tab.overflows_horizontally(css(".storey *, .figures p, .hint")))
    == (screen, false)
  for (x, y, facing) in places() {
    her = her_box(x, y, facing, screen)
    is_in_view = her.y > 0.0 and her.y + her.height < screen.height
    expect (screen, x, y, is_in_view, parts.filter(box => box.overlaps(her)))
      == (screen, x, y, true, [])
    for arrow in arrow_boxes(x, y, facing, screen) {
      expect (screen, x, y, fixed.filter(box => box.overlaps(arrow))) == (screen, x, y, [])
    }
  }
}

// Nothing in a panel is cut off at the side, and no two of its `pieces` overlap.
fn expect_panel_to_fit(tab: BrowserTab, screen: Screen, panel: Str, pieces: Str) {
  frame = tab.bounding_box(css(panel))
  boxes = tab.bounding_boxes(css("{panel} :is({pieces})"))
  cut_off = boxes.filter(box => box.x < frame.x or box.x + box.width > frame.x + frame.width)
  spills = tab.overflows_horizontally(css("{panel}, {panel} :is({pieces})"))
  expect (screen, is_inside(frame, box_of(screen)), spills) == (screen, true, false)
  expect (screen, cut_off, clashes(boxes)) == (screen, [], [])
}

fn expect_results_to_fit(tab: BrowserTab, screen: Screen) {
  // The footer lies over whatever is scrolled under it, so it's measured by itself.
  expect_panel_to_fit(tab, screen, ".results", "p, h1, dt, dd, .sound, li button")
  expect_panel_to_fit(tab, screen, ".results", "footer button")
  panel = tab.bounding_box(css(".results"))
  expect tab.is_visible("Climb it again")
  expect tab.bounding_boxes(css("footer button")).all(box => is_inside(box, panel))

  // Figures that touch would read as one number, as 1:04 and 36 would as "1:0436".
  figures = tab.bounding_boxes(css(".results dl > div"))
  expect (screen, clashes(figures.map(box => BoundingBox { ..box, width: box.width + 8.0 })))
    == (screen, [])
}

test "in any window the title and the pause menu can be read" {
  set_time_limit(10m)
  is_touch = each(true, false)
  tab = open_title("/?tower=999", thumbnail, is_touch)
  in_each(tab, every_window(), is_touch, screen => {
    expect_panel_to_fit(tab, screen, ".title", "p, h1, button, dt, dd")
  })

  tab.click("Begin the climb")
  tab.click("Pause")
  wait(1s)
  in_each(tab, every_window(), is_touch, screen => {
    expect_panel_to_fit(tab, screen, ".pause", "p, h2, button, dt, dd, label")
  })
}

test "in any window all of the climb is in view and apart as it begins" {
  set_time_limit(10m)
  is_touch = each(true, false)
  tab = begin("/", thumbnail, is_touch)
  expect tab.is_visible(Hint.jump.text)
  in_each(tab, every_window(), is_touch, screen => expect_climb_to_fit(tab, screen))
}

// The climb is slow to play, so this one test has the results too.
test "in any window all of the climb is in view and apart, and the results can be read" {
  set_time_limit(15m)
  is_touch = each(true, false)
  tab = begin("/", thumbnail, is_touch)
  var player = Player.in_tower(tab, 1)
  player.fill_spin_and_spill()

  // These have the longest storey's name, and two digits on faith. An empty spin brings the
  // longest hint.
  expect Hint.all.max_by(hint => hint.text.size) == Hint.nothing_to_throw
  for (step, storey) in [(17, "The Long Gallery"), (33, "The Drying Loft")] {
    resize(tab, thumbnail)
    player.climb_to(step)
    player.show_frame(["x"])
    expect tab.is_visible(storey) and tab.is_visible(Hint.nothing_to_throw.text)
    in_each(tab, every_window(), is_touch, screen => expect_climb_to_fit(tab, screen))
  }

  resize(tab, thumbnail)
  player.climb_to(45)
  wait(7s)
  in_each(tab, every_window(), is_touch, screen => expect_results_to_fit(tab, screen))
}
