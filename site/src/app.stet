// The page: a canvas that fills the window, with the words for each phase laid over it.
import ./hud { Hud }
import ./input
import ./menus { PauseMenu, Title }
import ./pad { Pad }
import ./pinch
import ./results { Results }
import ./session
import ./stage { Stage }

view Page() {
  // The menus can be read enlarged, but all of a climb has to be on the screen.
  live filled = if session.phase == :climbing { pinch.on_screen } else { pinch.Part {} }

  <main
    class="game dark"
    class.climbing={session.phase == :climbing}
    style.translate="{@filled.left}px {@filled.top}px"
    style.scale="{@filled.share}"
    on.mount={pinch.follow()}
    on.keydown={press_key(event)}
    on.keyup={input.release(event.code)}
  >
    <Stage/>
    if session.phase == :title { <Title/> }
    if session.phase is :climbing | :paused { <Hud/> }
    if session.phase == :climbing { <Pad/> }
    if session.phase == :paused { <PauseMenu/> }
    if session.phase == :summit { <Results/> }
  </main>
}

fn press_key(event: KeyEvent) {
  if session.phase != :climbing or event.ctrl or event.meta or event.alt { return }
  if event.key == "Escape" {
    event.prevent_default()
    if not event.repeat { session.pause() }
    return
  }

  button = input.button_for_key(event) else return
  event.prevent_default()
  if event.repeat { input.hold(event.code, button) } else { input.press(event.code, button) }
}

// A key that's let go in another window is never reported, so leaving this one pauses the climb.
task pause_when_away {
  loop {
    await Window.wait_for(["blur"])
    session.pause()
  }
}
