// What the camera shows on a touch screen.
import test_tabs { BoundingBox, BrowserTab, role, wait }
import ./boxes { overlays }
import ./canvas { her_box, is_coat }
import ./paint/camera { following, pixels }
import ./rules/builder { build, tower_count }
import ./rules/reach { nearest_footing }
import ./tabs { settled_by_touch, steering }
import ./windows { cramped_windows, devices_either_way_up, in_each, screen_of }

with test_tabs

// layout.tests takes her place from `her_box`, and this finds her there on the canvas.
test "in a cramped window she's drawn where she's expected, until the jump button lifts her" {
  set_time_limit(3m)
  size = each(cramped_windows)
  tab = settled_by_touch(size)

  // Her coat is 15 pixels over her feet.
  her = her_box(284.0, 0.0, 1, screen_of(size, true))
  (x, y) = (her.x + her.width / 2.0, her.y + her.height * 57.0 / 72.0)
  expect is_coat(tab.color_at(role(:img), x, y))
  tab.tap("Jump, and hold to float")
  wait(350ms)
  expect not is_coat(tab.color_at(role(:img), x, y))
}

// A box round her and her umbrella, in the screen's pixels, with some to spare.
fn find_her(tab: BrowserTab) -> BoundingBox {
  for y in reverse 180..360 by 5 {
    for x in 100..700 by 5 {
      if is_coat(tab.color_at(role(:img), F64(x), F64(y))) {
        return BoundingBox { x: F64(x - 24), y: F64(y - 44), width: 48.0, height: 54.0 }
      }
    }
  }

  panic("she isn't on the screen")
}

test "on a phone on its side, no button covers her at the start of tower 999, or at a wall" {
  set_time_limit(3m)
  tab = settled_by_touch((800, 360), address: "/?tower=999")
  for (thumb, across) in [(none, 132.0), (some(30.0), 117.0), (some(110.0), 683.0)] {
    if thumb is some(x) {
      tab.finger_down(role(:group, steering), x, 36.0)
      wait(5s)
      tab.finger_up()
    }

    her = find_her(tab)
    expect her.x < across < her.x + her.width
    expect overlays(tab).filter(box => box.overlaps(her)) == []
  }
}

// For each draught of every tower: where she takes off, and the near end of the step beyond it.
fn rides() -> List<((F64, F64), (F64, F64))> {
  List.filled_by(tower_count, index => index + 1).flat_map(number => {
    tower = build(number)
    tower.draughts.map(draught => {
      (here, next) = (tower.steps[draught.from], tower.steps[draught.from + 1])
      near_end = if draught.way > 0 { next.left } else { next.right }
      (
        (pixels(nearest_footing(here, next)), pixels(here.top)),
        (pixels(near_end), pixels(next.top)),
      )
    })
  })
}

test "from any take-off, the step beyond the draught is in view, whichever way she faces" {
  set_time_limit(10m)
  tab = settled_by_touch((390, 800))
  all_rides = rides()
  in_each(tab, devices_either_way_up(), true, screen => {
    covered = overlays(tab)
    for ((x, y), (end_x, end_y)) in all_rides {
      for camera in [-1, 1].map(facing => following(x, y, facing, screen)) {
        view = camera.bounds(screen)
        (across, down) = ((end_x - view.left) * camera.zoom, (view.top - end_y) * camera.zoom)
        end = BoundingBox { x: across - 2.0, y: down - 2.0, width: 4.0, height: 4.0 }
        expect 3.0 < across < screen.width - 3.0 and down > 0.0
        expect covered.filter(box => box.overlaps(end)) == []
      }
    }
  })
}
