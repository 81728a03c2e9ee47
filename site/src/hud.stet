// The figures and hints that are laid over a climb.
import browser
import icons { Icon }
import ./input { Button }
import ./keys { Cap }
import ./paint/camera { pixels }
import ./rules/game { ticks_in_a_second }
import ./rules/hints { Hint }
import ./rules/storeys { Storey }
import ./rules/umbrella { capacity }
import ./session
import ./sound
import ./stage

pub fn clock_text(ticks: Int) -> Text {
  seconds = ticks / ticks_in_a_second
  "{seconds / 60}:{(seconds % 60).zero_pad(2)}"
}

expect [0, 59, 60, 3599, 3600, 216_000].map(clock_text)
  == ["0:00", "0:00", "0:01", "0:59", "1:00", "60:00"]

table button_for(hint: Hint) -> Button? {
  :jump or :float or :ride_up or :ride_across => :jump
  :turn_over or :turn_back or :open_up or :nothing_to_throw => :turn
  :spin                                       => :spin
  :fill                                       => none
}

pub view Hud() {
  live held = session.umbrella.held
  live clock = clock_text(session.climb_ticks)

  <div class="hud">
    // The backing is solid, so that no wet floor runs through the words.
    <header style.background-color="#040b13">
      <div class="storey" key={session.storey.name}>
        <p class="eyebrow">"Storey {Int(session.storey) + 1} of {Storey.all.size}"</p>
        <h1>{session.storey.title}</h1>
      </div>
      <div class="figures">
        <p class="water">
          <Icon name={icons.droplet}/>
          <span class="gauge"><span style.width="{100 * @held / capacity}%"></span></span>
          <span class="count">{@held.with_noun("drop", "drops")}</span>
        </p>
        <p class="faith"><Icon name={icons.sparkle}/>"{session.on_faith} on faith"</p>
        <p role="timer">{@clock}</p>
      </div>
      <div class="buttons">
        <SoundButton/>
        <IconButton aria-label="Pause" on.press={session.pause()}>
          <Icon name={icons.pause}/>
        </IconButton>
      </div>
    </header>
    <div class="hints" role="status">
      if session.hint is some(hint) {
        <p class="hint" key={hint.name}>
          if button_for(hint) is some(button) { <Cap button={button}/> }
          <span class="words">{hint.text}</span>
        </p>
      }
    </div>
  </div>
  <ArrowToNextStep/>
}

// It doesn't fade out, so it can't be left pointing at a step that's no longer the next.
view ArrowToNextStep() {
  shown = stage.in_view else return
  arrow = session.arrow_in(shown) else return

  <div
    class="arrow to-{arrow.side.name}"
    style.top="{100.0 * shown.share_down_to(pixels(arrow.top))}%"
  >
    <Icon name={if arrow.side == :left { icons.arrow_big_left } else { icons.arrow_big_right }}/>
  </div>
}

pub view SoundButton(...button) {
  <IconButton
    aria-label={if sound.is_muted { "Turn sound on" } else { "Turn sound off" }}
    on.press={sound.toggle()}
    ...
  >
    <Icon name={if sound.is_muted { icons.volume_x } else { icons.volume_2 }}/>
  </IconButton>
}

// A browser sends no click for a tap while another finger is down, so this hears the finger lift.
view IconButton(on.press, children: view(), ...button) {
  <button
    class="ghost icon"
    on.click={on.press()}
    on.touchend={
      if is_tap(event.handle) {
        // A lone finger would go on to click, and so count twice.
        event.prevent_default()
        on.press()
      }
    }
    ...
  >
    children()
  </button>
}

// Whether a finger has lifted inside the button. A touch that the browser took for a scroll or a
// pinch can't be canceled.
fn is_tap(handle: EventHandle) -> Bool {
  lift = browser.event_of(handle)?.as<TouchEvent>() else return false
  box = lift.current_target?.as<Element>()?.get_bounding_client_rect() else return false
  lift.cancelable and lift.changed_touches.any(finger => {
    box.left <= finger.client_x <= box.right and box.top <= finger.client_y <= box.bottom
  })
}
