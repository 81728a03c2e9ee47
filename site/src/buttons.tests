// A tap counts once, whether or not another finger is down.
import test_tabs { BrowserTab, css, role, wait }
import ./canvas { is_her_at }
import ./tabs { life_size, settled_by_touch, steering }

with test_tabs

// Unlike `tab.tap`, this leaves any other finger where it is.
fn tap_with(tab: BrowserTab, button: Str, finger: Int) {
  tab.finger_down(button, 22.0, 22.0, finger: finger)
  wait(50ms)
  tab.finger_up(finger: finger)
  wait(200ms)
}

test "a second finger turns the sound off and pauses, while the first holds left" {
  set_time_limit(2m)
  tab = settled_by_touch(life_size)
  tab.finger_down(role(:group, steering), 30.0, 36.0)
  tap_with(tab, "Turn sound off", 2)
  wait(500ms)
  expect tab.is_visible("Turn sound on")

  // By the pause she has walked for a second, which is 192 pixels with the skid that's to come.
  wait(200ms)
  tap_with(tab, "Pause", 2)
  expect tab.is_visible("Keep climbing") and is_her_at(tab, 106.0)
  tab.finger_up()
  wait(1s)
  expect tab.is_visible("Keep climbing")

  tab.tap("Keep climbing")
  wait(2s)
  expect tab.is_visible("Turn sound on") and is_her_at(tab, 284.0 - 192.0)
}

// What a tap on one of the climb's buttons could change.
fn outcome(tab: BrowserTab) -> (Bool, Text?, List<Text>) {
  (tab.is_visible("Keep climbing"), tab.stored(:local, "muted"), tab.texts(role(:status)))
}

// The first finger rests on the steering, a button or the tower, or there's none.
test "every button of the climb does the same for a second finger as for a click, and just once" {
  set_time_limit(5m)
  labels = ["Turn sound off", "Pause", "Turn the umbrella over", "Spin"]
  label = each(labels)
  tab = settled_by_touch((390, 800))

  // The one other button is jump, which has its own test with two thumbs.
  expect tab.count(css("button")) == labels.size + 1
  untouched = outcome(tab)
  tab.click(label)
  wait(200ms)
  clicked = outcome(tab)
  expect clicked != untouched

  for resting in [
    none,
    some(role(:group, steering)),
    some("Jump, and hold to float"),
    some(css("canvas")),
  ] {
    tab.store(:local, "muted", none)
    tab.reload()
    tab.tap("Begin the climb")
    if resting is some(target) {
      tab.finger_down(target, 30.0, if target == css("canvas") { 400.0 } else { 36.0 })
    }

    tap_with(tab, label, 2)
    expect (resting, outcome(tab)) == (resting, clicked)
    if resting is not none { tab.finger_up() }
    wait(500ms)
    expect (resting, outcome(tab)) == (resting, clicked)
  }
}

test "a finger that slides off Pause, or is interrupted, doesn't pause" {
  set_time_limit(2m)
  tab = settled_by_touch((390, 800))
  tab.finger_down("Pause", 22.0, 22.0)
  tab.finger_move("Pause", 22.0, 200.0)
  tab.finger_up()
  tab.finger_down("Pause", 22.0, 22.0)
  tab.cancel_touch()
  wait(200ms)
  expect not tab.is_visible("Keep climbing")
}
