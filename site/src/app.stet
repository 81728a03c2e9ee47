import ./input
import ./stage { Stage }

view Page() {
  <main class="game dark" on.keydown={press_key(event)} on.keyup={input.release(event.code)}>
    <Stage/>
  </main>
}

fn press_key(event: KeyEvent) {
  if event.ctrl or event.meta or event.alt { return }
  button = input.button_for_key(event.code) else return
  event.prevent_default()
  if not event.repeat { input.press(event.code, button) }
}

// A key that's let go in another window is never reported.
task release_keys {
  loop {
    await Window.wait_for(["blur"])
    input.release_all()
  }
}
