import test_tabs { css, role, wait }
import ./canvas { is_her_at }
import ./tabs { begin, hold, open_title }

with test_tabs

// In tower 1 she starts at 284, and the first step is 48 up, from 344 to 448.
const start = 284.0

test "she waits for the climb to begin, and Space begins it" {
  tab = open_title()
  hold(tab, "left", 500ms)
  expect tab.is_visible("Begin the climb")
  tab.press("space")
  wait(2s)
  expect is_her_at(tab, start) and not tab.is_visible("Begin the climb")
}

test "she walks while a key is held, and stops when it's let go" {
  tab = begin()
  hold(tab, each("left", "a"), 1s)
  wait(500ms)

  // A second of running takes her 60 ticks of 3.2 pixels.
  expect is_her_at(tab, start - 192.0) and not is_her_at(tab, start)
}

test "opposite keys cancel out, and she walks for as long as either of two like keys is held" {
  tab = begin()
  wait(2s)
  tab.key_down("left")
  hold(tab, "right", 1s)
  expect is_her_at(tab, start)

  tab.key_down("a")
  wait(500ms)
  tab.key_up("left")
  wait(500ms)
  tab.key_up("a")
  wait(500ms)
  expect is_her_at(tab, 92.0)
}

test "a key does nothing with Ctrl, Alt or Meta held, but Shift with X is a spin" {
  tab = begin()
  for modifier in ["ctrl", "alt", "meta"] {
    for key in ["x", "down"] {
      tab.press("{modifier}+{key}")
      wait(200ms)
      expect tab.is_visible("Wherever water runs, there's a step. Jump up.")
    }
  }

  tab.press("shift+x")
  wait(200ms)
  expect tab.is_visible("There's nothing to throw. Turn the umbrella over, and catch some drips.")
}

test "she lands on the step that the water shows" {
  tab = begin()
  tab.press("space")
  hold(tab, "right", 500ms)
  wait(1s)
  expect is_her_at(tab, start + 96.0, y: 48.0)
}

test "Escape pauses her in mid-air, and lets go of the keys" {
  tab = begin()
  wait(2s)
  tab.press("space")
  wait(350ms)
  tab.key_down("left")
  tab.press("escape")
  wait(2s)
  expect tab.is_visible("Paused in tower 1") and is_her_at(tab, start, y: 95.0)
  tab.key_up("left")
  tab.press("escape")
  wait(1s)
  expect tab.count(role(:dialog)) == 0 and is_her_at(tab, start)
}

test "leaving the tab pauses the climb" {
  tab = begin()
  tab.hide()
  tab.show()
  expect tab.is_visible("Keep climbing")
}

test "Start again puts her back at the foot of the tower" {
  tab = begin()
  hold(tab, "left", 500ms)
  tab.press("escape")
  tab.click("Start again")
  wait(300ms)
  expect is_her_at(tab, start) and tab.count(role(:dialog)) == 0
}

test "another tower can be chosen, and a reload keeps it" {
  tab = begin()
  tab.press("escape")
  for wrong in ["", "0", "1000", "two"] {
    tab.type(role(:field), wrong)
    expect tab.is_disabled("Go there")
  }

  tab.type(role(:field), "999")
  tab.click("Go there")
  wait(200ms)
  expect not is_her_at(tab, start)
  tab.reload()
  expect tab.address() == "/?tower=999" and tab.texts(css(".title .eyebrow")) == ["Tower 999"]
}

test "the pause menu offers the next tower, and the first after the last" {
  (number, next) = each((7, 8), (999, 1))
  tab = begin("/?tower={number}")
  tab.press("escape")
  tab.click("Go there")
  wait(200ms)
  expect tab.address() == "/?tower={next}" and tab.count(role(:dialog)) == 0
  tab.press("escape")
  expect tab.is_visible("Paused in tower {next}")
}

test "an address with no such tower opens the first" {
  tab = open_title(each("/?tower=0", "/?tower=1000", "/?tower=x"))
  expect tab.texts(css(".title .eyebrow")) == ["Tower 1"]
}

test "pressing things at random breaks nothing" {
  set_time_limit(3m)
  tab = begin()
  tab.resize(400, 300)
  tab.run_random_steps(40)
  expect tab.count(role(:img)) == 1
}

test "a long press of Escape leaves the climb paused" {
  tab = begin()
  tab.key_down("escape")
  wait(500ms)
  tab.key_repeat("escape")
  tab.key_up("escape")
  expect tab.is_visible("Keep climbing")
}

test "a key that's still held as the menu opens or closes does nothing more" {
  set_time_limit(5m)
  key = each("escape", "space", "enter", "down", "x")
  ends_paused = each(true, false)
  tab = begin()
  tab.click("Pause")
  if ends_paused { tab.click("Keep climbing") }

  // Either the key itself opens or closes the menu, or the mouse does while it's held.
  tab.key_down(key)
  if tab.is_visible("Keep climbing") != ends_paused {
    tab.click(if ends_paused { "Pause" } else { "Keep climbing" })
  }

  for _ in 0..2 {
    tab.key_repeat(key)
    expect tab.is_visible("Keep climbing") == ends_paused
  }

  tab.key_up(key)
  expect tab.is_visible("Keep climbing") == ends_paused
}

test "the pause menu explains both kinds of draught, and leaves its main button in view on a phone" {
  tab = begin()
  tab.resize(800, 360)
  tab.click("Pause")
  expect tab.has_text(css(".draughts"), "Drops rise in an updraught, and slant in a side draught.")
  expect tab.has_text(css(".draughts"), "jump in with the umbrella open, keep holding, and steer.")
  (menu, button) = (tab.bounding_box(css(".pause")), tab.bounding_box("Keep climbing"))
  expect button.y + button.height <= menu.y + menu.height
}
