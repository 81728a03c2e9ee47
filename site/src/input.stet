// What the player is pressing, by key or by finger, gathered into the controls for a tick.
import ./rules/climber { Stride }
import ./rules/game { Controls }

pub type Button = left | right | jump | turn | spin

// A button may be held by two keys at once, so this has the button under each key or finger.
var held = Map<Text, Button>()

// A quick tap can begin and end between two ticks, so each press waits here for the next one.
var pressed = Set<Button>()

pub fn button_for_key(event: KeyEvent) -> Button? {
  button_named(event.key) else button_at(event.code)
}

// The page tells the player to press these, so they're known by their names.
table button_named(key: Str) -> Button? {
  "ArrowLeft"      => :left
  "ArrowRight"     => :right
  "ArrowUp" or " " => :jump
  "ArrowDown"      => :turn
  "x" or "X"       => :spin
  else             => none
}

// These are known by where they are, so that they lie under one hand with any layout.
table button_at(code: Str) -> Button? {
  "KeyA"            => :left
  "KeyD"            => :right
  "KeyW" or "Space" => :jump
  "KeyS"            => :turn
  "KeyX" or "KeyE"  => :spin
  else              => none
}

// `source` names the key or the finger.
pub fn hold(source: Str, button: Button) { @held[source] = button }

pub fn press(source: Str, button: Button) {
  hold(source, button)
  @pressed.add(button)
}

pub fn release(source: Str) { _ = @held.swap_remove(source) }

pub fn release_all() {
  @held = Map()
  @pressed = Set()
}

pub fn is_down(source: Str) -> Bool { @held.has(source) }

pub fn is_held(button: Button) -> Bool { @held.any((_, other) => other == button) }

fn pull(button: Button) -> Int {
  if is_held(button) or @pressed.has(button) { 1 } else { 0 }
}

// The controls for one tick, which use up the presses.
pub fn take_controls() -> Controls {
  stride = Stride {
    heading: pull(:right) - pull(:left),
    jumps: @pressed.has(:jump),
    floats: is_held(:jump),
  }

  controls = Controls { stride, turns: @pressed.has(:turn), spins: @pressed.has(:spin) }
  if @pressed.size > 0 { @pressed = Set() }
  controls
}
