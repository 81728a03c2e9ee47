import test_tabs { role, wait }
import ./canvas { is_her_at }
import ./tabs { begin, life_size, settled_by_touch, steering }

with test_tabs

test "the pad shows on a touch screen" { expect settled_by_touch((390, 800)).is_visible("Spin") }

test "the pad doesn't show beside a keyboard" { expect not begin().is_visible("Spin") }

test "one thumb steers while the other jumps" {
  tab = settled_by_touch(life_size)
  tab.finger_down(role(:group, steering), 110.0, 36.0)
  tab.finger_down("Jump, and hold to float", 36.0, 36.0, finger: 2)
  wait(100ms)
  tab.finger_up(finger: 2)
  wait(400ms)
  tab.finger_up()
  wait(1s)
  expect is_her_at(tab, 284.0 + 96.0, y: 48.0)
}

test "a thumb can slide from right to left, and a canceled touch lets go" {
  tab = settled_by_touch(life_size)
  tab.finger_down(role(:group, steering), 110.0, 36.0)
  wait(250ms)
  tab.finger_move(role(:group, steering), 30.0, 36.0)
  wait(1250ms)
  tab.cancel_touch()
  wait(1s)

  // That's 15 ticks to the right and 75 to the left, at 3.2 pixels each. She skids 25.6 as she
  // turns.
  expect is_her_at(tab, 284.0 + 48.0 + 25.6 - 240.0)
}

test "the umbrella's buttons turn it and spin it" {
  tab = settled_by_touch((390, 800))
  tab.tap("Spin")
  wait(200ms)
  expect tab.has_text(role(:status), "There's nothing to throw.")
  tab.tap("Turn the umbrella over")
  wait(200ms)
  expect tab.is_visible("Stand under a drip to fill the umbrella.")
}
