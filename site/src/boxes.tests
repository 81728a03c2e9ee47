// Helpers that find where things are on the screen, and compare their boxes.
import test_tabs { BoundingBox, BrowserTab, css }
import ./paint/camera { Screen }

// Each thing that can be pressed in a climb: two in the header, and five on a touch screen's pad.
pub fn climb_buttons(tab: BrowserTab) -> List<BoundingBox> {
  tab.bounding_boxes(css(".buttons button, .steering span, .actions button"))
}

// What hides the tower on a touch screen: the whole header, the steering strip and three buttons.
pub fn overlays(tab: BrowserTab) -> List<BoundingBox> {
  boxes = tab.bounding_boxes(css("header, .steering, .actions button"))
  expect boxes.size == 5
  boxes
}

// The storey's number and name, and the three figures.
pub fn header_words(tab: BrowserTab) -> List<BoundingBox> {
  boxes = tab.bounding_boxes(css(".storey p, .storey h1, .figures p"))
  expect boxes.size == 5
  boxes
}

pub fn box_of(screen: Screen) -> BoundingBox {
  BoundingBox { x: 0.0, y: 0.0, width: screen.width, height: screen.height }
}

pub fn is_inside(box: BoundingBox, outer: BoundingBox) -> Bool {
  outer.x <= box.x
    and box.x + box.width <= outer.x + outer.width
    and outer.y <= box.y
    and box.y + box.height <= outer.y + outer.height
}

// The pairs of these boxes that overlap.
pub fn clashes(boxes: [BoundingBox]) -> List<(BoundingBox, BoundingBox)> {
  var pairs = List<(BoundingBox, BoundingBox)>()
  for index, box in boxes {
    for other in boxes[..index] {
      if box.overlaps(other) { pairs.push((other, box)) }
    }
  }

  pairs
}
