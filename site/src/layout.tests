// Measures the page in small windows.
import test_tabs { BoundingBox, BrowserTab, css, role, wait }
import ./paint/camera { Screen }
import ./playing { begin_by_touch, her_box, is_coat }

with test_tabs

const buttons = ".steering span, .actions button, .buttons button"

fn is_on(box: BoundingBox, screen: Screen) -> Bool {
  box.x >= 0.0
    and box.x + box.width <= screen.width
    and box.y >= 0.0
    and box.y + box.height <= screen.height
}

// The pairs of these boxes that overlap.
fn clashes(boxes: [BoundingBox]) -> List<(BoundingBox, BoundingBox)> {
  var pairs = List<(BoundingBox, BoundingBox)>()
  for index, box in boxes {
    for other in boxes[..index] {
      if box.overlaps(other) { pairs.push((other, box)) }
    }
  }

  pairs
}

test "a small phone has all of its controls and figures, and the hint leaves her in view" {
  set_time_limit(3m)
  (width, height) =
    each((206, 457), (240, 533), (260, 563), (360, 400), (390, 380), (412, 420), (480, 320))
  tab = begin_by_touch(width, height)
  screen = Screen { width: F64(width), height: F64(height), is_touch: true }
  parts = tab.bounding_boxes(css("{buttons}, .figures p, .hint"))
  expect parts.size == 11 and parts.filter(box => not is_on(box, screen)) == []
  expect clashes(parts + [her_box(284.0, 0.0, 1, screen)]) == []
  expect clashes(parts + [her_box(440.0, 0.0, 1, screen)]) == []

  // Her coat is 15 pixels over her feet.
  her = her_box(284.0, 0.0, 1, screen)
  (x, y) = (her.x + her.width / 2.0, her.y + her.height * 57.0 / 72.0)
  expect is_coat(tab.color_at(role(:img), x, y))
  tab.tap("Jump, and hold to float")
  wait(350ms)
  expect not is_coat(tab.color_at(role(:img), x, y))
}
