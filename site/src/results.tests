import test_tabs { BoundingBox, BrowserTab, css, open_blank_tab, wait }
import ./playing { climb_to }

with test_tabs

const more = "More storeys"

fn win_on_a_touch_screen() -> BrowserTab {
  tab = open_blank_tab()
  tab.add_touch_screen()
  tab.set_frame_rate(20)
  tab.visit("/")
  wait(200ms)
  tab.tap("Begin the climb")
  _ = climb_to(tab, 45)
  wait(7s)
  tab
}

fn is_inside(box: BoundingBox, outer: BoundingBox) -> Bool {
  outer.x <= box.x
    and box.x + box.width <= outer.x + outer.width
    and outer.y <= box.y
    and box.y + box.height <= outer.y + outer.height
}

fn is_in_view(tab: BrowserTab, button: Str) -> Bool {
  tab.is_visible(button) and is_inside(tab.bounding_box(button), tab.bounding_box(css(".results")))
}

// The footer stays at the bottom of the panel, and the list goes under it.
fn storeys_in_view(tab: BrowserTab) -> Int {
  (panel, footer) = (tab.bounding_box(css(".results")), tab.bounding_box(css(".results footer")))
  tab.bounding_boxes(css(".name"))
    .count(name => is_inside(name, panel) and not name.overlaps(footer))
}

test "on a phone the results show that there are more storeys, and lead to the last" {
  set_time_limit(10m)
  tab = win_on_a_touch_screen()
  tab.resize(390, 800)
  wait(200ms)
  expect is_in_view(tab, "Next tower")
  expect storeys_in_view(tab) == 5 or is_in_view(tab, more)
}
