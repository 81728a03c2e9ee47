test "X spins on a Dvorak keyboard, which has it where others have B" {
  expect input.button_for_key(KeyEvent { key: "x", code: "KeyB" }) == :spin
}

// What the browser calls the key that has this on its cap.
table browser_name(cap: Str) -> Str {
  "←"     => "ArrowLeft"
  "→"     => "ArrowRight"
  "↓"     => "ArrowDown"
  "Space" => " "
  else    => cap
}

test "each key that the page names does what it says, wherever the keyboard has it" {
  code = each("KeyB", "KeyA", "KeyW", "Backslash", "Numpad4")
  for button in Button.all {
    key = browser_name(key_name(button))
    expect input.button_for_key(KeyEvent { key, code }) == button
  }
}

test "the letters also work by their places, on a keyboard that has other letters there" {
  keys = [("KeyW", "ц"), ("KeyA", "ф"), ("KeyS", "ы"), ("KeyD", "в"), ("KeyX", "ч"), ("KeyE", "у")]
  buttons = keys.filter_map(((code, key)) => input.button_for_key(KeyEvent { key, code }))
  expect buttons == [:jump, :left, :turn, :right, :spin, :spin]
}
