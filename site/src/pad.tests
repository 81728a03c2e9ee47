import test_tabs { BoundingBox, BrowserTab, css, role, wait }
import ./canvas { her_box, is_coat, is_her_at }
import ./paint/camera { Screen, following, pixels }
import ./rules/builder { build, tower_count }
import ./rules/reach { nearest_footing }
import ./tabs { begin, life_size, settled_by_touch }

with test_tabs

const steering = "Walk left or right"

test "the pad shows on a touch screen" { expect settled_by_touch((390, 800)).is_visible("Spin") }

test "the pad doesn't show beside a keyboard" { expect not begin().is_visible("Spin") }

test "one thumb steers while the other jumps" {
  tab = settled_by_touch(life_size)
  tab.finger_down(role(:group, steering), 110.0, 36.0)
  tab.finger_down("Jump, and hold to float", 36.0, 36.0, finger: 2)
  wait(100ms)
  tab.finger_up(finger: 2)
  wait(400ms)
  tab.finger_up()
  wait(1s)
  expect is_her_at(tab, 284.0 + 96.0, y: 48.0)
}

test "a thumb can slide from right to left, and a canceled touch lets go" {
  tab = settled_by_touch(life_size)
  tab.finger_down(role(:group, steering), 110.0, 36.0)
  wait(250ms)
  tab.finger_move(role(:group, steering), 30.0, 36.0)
  wait(1250ms)
  tab.cancel_touch()
  wait(1s)

  // That's 15 ticks to the right and 75 to the left, at 3.2 pixels each. She skids 25.6 as she
  // turns.
  expect is_her_at(tab, 284.0 + 48.0 + 25.6 - 240.0)
}

// Unlike `tab.tap`, this leaves any other finger where it is.
fn tap_with(tab: BrowserTab, button: Str, finger: Int) {
  tab.finger_down(button, 22.0, 22.0, finger: finger)
  wait(50ms)
  tab.finger_up(finger: finger)
  wait(200ms)
}

test "a second finger turns the sound off and pauses, while the first holds left" {
  set_time_limit(2m)
  tab = settled_by_touch(life_size)
  tab.finger_down(role(:group, steering), 30.0, 36.0)
  tap_with(tab, "Turn sound off", 2)
  wait(500ms)
  expect tab.is_visible("Turn sound on")

  // By the pause she has walked for a second, which is 192 pixels with the skid that's to come.
  wait(200ms)
  tap_with(tab, "Pause", 2)
  expect tab.is_visible("Keep climbing") and is_her_at(tab, 106.0)
  tab.finger_up()
  wait(1s)
  expect tab.is_visible("Keep climbing")

  tab.tap("Keep climbing")
  wait(2s)
  expect tab.is_visible("Turn sound on") and is_her_at(tab, 284.0 - 192.0)
}

// What a tap on one of the climb's buttons could change.
fn outcome(tab: BrowserTab) -> (Bool, Text?, List<Text>) {
  (tab.is_visible("Keep climbing"), tab.stored(:local, "muted"), tab.texts(role(:status)))
}

// The first finger rests on the steering, a button or the tower, or there's none.
test "every button of the climb does the same for a second finger as for a click, and just once" {
  set_time_limit(5m)
  labels = ["Turn sound off", "Pause", "Turn the umbrella over", "Spin"]
  label = each(labels)
  tab = settled_by_touch((390, 800))

  // The one other button is jump, which has its own test with two thumbs.
  expect tab.count(css("button")) == labels.size + 1
  untouched = outcome(tab)
  tab.click(label)
  wait(200ms)
  clicked = outcome(tab)
  expect clicked != untouched

  for resting in [
    none,
    some(role(:group, steering)),
    some("Jump, and hold to float"),
    some(css("canvas")),
  ] {
    tab.store(:local, "muted", none)
    tab.reload()
    tab.tap("Begin the climb")
    if resting is some(target) {
      tab.finger_down(target, 30.0, if target == css("canvas") { 400.0 } else { 36.0 })
    }

    tap_with(tab, label, 2)
    expect (resting, outcome(tab)) == (resting, clicked)
    if resting is not none { tab.finger_up() }
    wait(500ms)
    expect (resting, outcome(tab)) == (resting, clicked)
  }
}

test "a finger that slides off Pause, or is interrupted, doesn't pause" {
  set_time_limit(2m)
  tab = settled_by_touch((390, 800))
  tab.finger_down("Pause", 22.0, 22.0)
  tab.finger_move("Pause", 22.0, 200.0)
  tab.finger_up()
  tab.finger_down("Pause", 22.0, 22.0)
  tab.cancel_touch()
  wait(200ms)
  expect not tab.is_visible("Keep climbing")
}

test "the umbrella's buttons turn it and spin it" {
  tab = settled_by_touch((390, 800))
  tab.tap("Spin")
  wait(200ms)
  expect tab.has_text(role(:status), "There's nothing to throw.")
  tab.tap("Turn the umbrella over")
  wait(200ms)
  expect tab.is_visible("Stand under a drip to fill the umbrella.")
}

test "on a phone, either way up, everything fits and the hint is clear of the buttons" {
  (width, height) = each((340, 640), (740, 340))
  tab = settled_by_touch((width, height))
  hint = tab.bounding_box(css(".hint"))
  for box in tab.bounding_boxes(css(".steering, .actions button, .figures p, .buttons button")) {
    expect box.x >= 0.0 and box.x + box.width <= F64(width) and box.y + box.height <= F64(height)
    expect not box.overlaps(hint)
  }
}

fn buttons(tab: BrowserTab) -> List<BoundingBox> {
  boxes = tab.bounding_boxes(css(".steering, .actions button"))
  expect boxes.size == 4
  boxes
}

// A box round her and her umbrella, in the screen's pixels, with some to spare.
fn find_her(tab: BrowserTab) -> BoundingBox {
  for y in reverse 180..360 by 5 {
    for x in 100..700 by 5 {
      if is_coat(tab.color_at(role(:img), F64(x), F64(y))) {
        return BoundingBox { x: F64(x - 24), y: F64(y - 44), width: 48.0, height: 54.0 }
      }
    }
  }

  panic("she isn't on the screen")
}

test "on a phone on its side, no button covers her at the start of tower 999, or at a wall" {
  set_time_limit(3m)
  tab = settled_by_touch((800, 360), address: "/?tower=999")
  for (thumb, across) in [(none, 132.0), (some(30.0), 117.0), (some(110.0), 683.0)] {
    if thumb is some(x) {
      tab.finger_down(role(:group, steering), x, 36.0)
      wait(5s)
      tab.finger_up()
    }

    her = find_her(tab)
    expect her.x < across < her.x + her.width
    expect buttons(tab).filter(button => button.overlaps(her)) == []
  }
}

test "on any touch screen, she's in view and clear of every button wherever she stands" {
  set_time_limit(5m)
  tab = settled_by_touch((390, 800))
  for (short, long) in [(320, 568), (360, 640), (375, 667), (360, 800), (390, 800), (768, 1024)] {
    for (width, height) in [(long, short), (short, long)] {
      tab.resize(width, height)
      covered = buttons(tab) + tab.bounding_boxes(css(".buttons button"))
      screen = Screen { width: F64(width), height: F64(height), is_touch: true }

      // From 100 pixels up, the camera rises with her, so one height stands for all the rest.
      for y in [0.0, 48.0, 80.0, 100.0, 2000.0] {
        for x in 0..=880 by 4 {
          for her in [-1, 1].map(facing => her_box(F64(x), y, facing, screen)) {
            expect covered.filter(button => button.overlaps(her)) == []
            expect her.y > 0.0 and her.y + her.height < screen.height
          }
        }
      }
    }
  }
}

// For each draught of every tower: where she takes off, and the near end of the step beyond it.
fn rides() -> List<((F64, F64), (F64, F64))> {
  List.filled_by(tower_count, index => index + 1).flat_map(number => {
    tower = build(number)
    tower.draughts.map(draught => {
      (here, next) = (tower.steps[draught.from], tower.steps[draught.from + 1])
      near_end = if draught.way > 0 { next.left } else { next.right }
      (
        (pixels(nearest_footing(here, next)), pixels(here.top)),
        (pixels(near_end), pixels(next.top)),
      )
    })
  })
}

test "from any take-off, the step beyond the draught is in view, whichever way she faces" {
  set_time_limit(10m)
  tab = settled_by_touch((390, 800))
  all_rides = rides()
  for (short, long) in [(320, 568), (360, 640), (375, 667), (360, 800), (390, 800), (768, 1024)] {
    for (width, height) in [(long, short), (short, long)] {
      tab.resize(width, height)
      covered = buttons(tab) + [tab.bounding_box(css("header"))]
      screen = Screen { width: F64(width), height: F64(height), is_touch: true }
      for ((x, y), (end_x, end_y)) in all_rides {
        for camera in [-1, 1].map(facing => following(x, y, facing, screen)) {
          view = camera.bounds(screen)
          (across, down) = ((end_x - view.left) * camera.zoom, (view.top - end_y) * camera.zoom)
          end = BoundingBox { x: across - 2.0, y: down - 2.0, width: 4.0, height: 4.0 }
          expect 3.0 < across < screen.width - 3.0 and down > 0.0
          expect covered.filter(box => box.overlaps(end)) == []
        }
      }
    }
  }
}
