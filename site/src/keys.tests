test "X spins on a Dvorak keyboard, which has it where others have B" {
  expect input.button_for_key(KeyEvent { key: "x", code: "KeyB" }) == :spin
}
