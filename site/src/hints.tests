import test_tabs { role, wait }
import ./tabs { begin }

with test_tabs

test "a spin with an empty umbrella says why nothing happened" {
  tab = begin()
  tab.press("x")
  wait(200ms)
  expect tab.has_text(role(:status), "There's nothing to throw.")
}

test "holding the key turns the umbrella over once, and not at each repeat" {
  tab = begin()
  tab.key_down("down")
  wait(200ms)
  tab.key_repeat("down")
  wait(200ms)
  expect tab.is_visible("Stand under a drip to fill the umbrella.")
}
