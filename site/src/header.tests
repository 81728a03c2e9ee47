import test_tabs { BrowserTab, css, role, wait }
import ./boxes { climb_buttons, header_words, is_inside }
import ./canvas { is_her_at }
import ./tabs { begin, hold }
import ./windows { every_window, in_each }

with test_tabs

fn drops_shown(tab: BrowserTab) -> Int {
  (number, _) = tab.texts(css(".water .count"))[0].cut(' ')
  number.to_int() else panic("the count begins with a number")
}

test "a climb begins with nothing counted, and the clock stops while it's paused" {
  tab = begin()
  expect tab.texts(css(".storey p, .storey h1")) == ["Storey 1 of 5", "The Cistern"]
  expect tab.texts(css(".figures p")) == ["0 drops", "0 on faith", "0:00"]
  expect tab.is_visible("Wherever water runs, there's a step. Jump up.")
  wait(2100ms)
  tab.click("Pause")
  wait(3s)
  tab.click("Keep climbing")
  expect tab.texts(role(:timer)) == ["0:02"]
}

test "the umbrella fills under a drip, and each spin takes 18 drops from the count" {
  set_time_limit(2m)
  tab = begin()

  // Water pours off the end of the first step, 60 pixels to her right.
  hold(tab, "right", 250ms)
  tab.press("down")
  wait(6s)
  expect drops_shown(tab) == 36
  expect tab.attribute(css(".gauge span"), "style") == "width: 100%;"
  expect tab.is_visible("Spin at the edge, and watch where the water lands.")

  hold(tab, "left", 1s)
  tab.press("x")
  wait(1500ms)
  expect drops_shown(tab) == 18
  tab.press("x")
  wait(1500ms)
  expect drops_shown(tab) == 0
}

test "a spin and a turn in the same tick spill the water, and leave nothing to throw" {
  set_time_limit(2m)
  tab = begin()
  hold(tab, "right", 250ms)
  tab.press("down")
  wait(6s)
  expect drops_shown(tab) == 36

  tab.press("x")
  tab.press("down")
  wait(50ms)
  expect tab.texts(css(".water .count")) == ["0 drops"]
  expect tab.has_text(role(:status), "There's nothing to throw.")
}

test "the sound stays off after a reload, and Space still jumps once its button has the focus" {
  tab = begin()
  wait(2s)
  tab.click("Turn sound off")
  tab.press("space")
  wait(350ms)
  expect is_her_at(tab, 284.0, y: 95.0)
  tab.reload()
  tab.click("Begin the climb")
  expect tab.is_visible("Turn sound on")
}

test "the storey's name and the figures are wholly on a solid backing, so no water shows in them" {
  set_time_limit(5m)
  tab = begin()
  in_each(tab, every_window(), false, screen => {
    expect tab.attribute(css("header"), "style") == "background-color: rgb(4, 11, 19);"
    backing = tab.bounding_box(css("header"))
    expect (backing.x, backing.y, backing.width) == (0.0, 0.0, screen.width)
    backed = header_words(tab) + climb_buttons(tab)
    expect backed.size == 7
    expect backed.all(box => is_inside(box, backing) and box.y + box.height < backing.height)
  })
}
