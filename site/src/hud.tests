import test_tabs { BrowserTab, css, role, wait }
import ./canvas { is_her_at }
import ./tabs { begin, hold }

with test_tabs

fn drops_shown(tab: BrowserTab) -> Int {
  (number, _) = tab.texts(css(".water .count"))[0].cut(' ')
  number.to_int() else panic("the count begins with a number")
}

test "a climb begins with nothing counted, and the clock stops while it's paused" {
  tab = begin()
  expect tab.texts(css(".storey p, .storey h1")) == ["Storey 1 of 5", "The Cistern"]
  expect tab.texts(css(".figures p")) == ["0 drops", "0 on faith", "0:00"]
  expect tab.is_visible("Wherever water runs, there's a step. Jump up.")
  wait(2100ms)
  tab.click("Pause")
  wait(3s)
  tab.click("Keep climbing")
  expect tab.texts(role(:timer)) == ["0:02"]
}

test "the umbrella fills under a drip, and each spin takes 18 drops from the count" {
  set_time_limit(2m)
  tab = begin()

  // Water pours off the end of the first step, 60 pixels to her right.
  hold(tab, "right", 250ms)
  tab.press("down")
  wait(6s)
  expect drops_shown(tab) == 36
  expect tab.attribute(css(".gauge span"), "style") == "width: 100%;"
  expect tab.is_visible("Spin at the edge, and watch where the water lands.")

  hold(tab, "left", 1s)
  tab.press("x")
  wait(1500ms)
  expect drops_shown(tab) == 18
  tab.press("x")
  wait(1500ms)
  expect drops_shown(tab) == 0
}

test "a spin and a turn in the same tick spill the water, and leave nothing to throw" {
  set_time_limit(2m)
  tab = begin()
  hold(tab, "right", 250ms)
  tab.press("down")
  wait(6s)
  expect drops_shown(tab) == 36

  tab.press("x")
  tab.press("down")
  wait(50ms)
  expect tab.texts(css(".water .count")) == ["0 drops"]
  expect tab.has_text(role(:status), "There's nothing to throw.")
}

test "a spin with an empty umbrella says why nothing happened" {
  tab = begin()
  tab.press("x")
  wait(200ms)
  expect tab.has_text(role(:status), "There's nothing to throw.")
}

test "holding the key turns the umbrella over once, and not at each repeat" {
  tab = begin()
  tab.key_down("down")
  wait(200ms)
  tab.key_repeat("down")
  wait(200ms)
  expect tab.is_visible("Stand under a drip to fill the umbrella.")
}

test "the sound stays off after a reload, and Space still jumps once its button has the focus" {
  tab = begin()
  wait(2s)
  tab.click("Turn sound off")
  tab.press("space")
  wait(350ms)
  expect is_her_at(tab, 284.0, y: 95.0)
  tab.reload()
  tab.click("Begin the climb")
  expect tab.is_visible("Turn sound on")
}

test "the storey's name and the figures are wholly on a solid backing, so no water shows in them" {
  tab = begin()
  for (width, height) in [(1280, 720), (800, 360), (568, 320), (390, 800), (320, 568)] {
    tab.resize(width, height)
    expect tab.attribute(css("header"), "style") == "background-color: rgb(4, 11, 19);"
    backing = tab.bounding_box(css("header"))
    words = tab.bounding_boxes(css(".storey p, .storey h1, .figures p, .buttons button"))
    expect words.size == 7 and (backing.x, backing.y, backing.width) == (0.0, 0.0, F64(width))
    expect words.all(box => box.y + box.height < backing.height and box.x + box.width <= F64(width))
  }
}
