// Buttons that show an icon, and take a tap while another finger is down.
import browser
import icons { Icon }
import ./sound

pub view SoundButton(...button) {
  <IconButton
    aria-label={if sound.is_muted { "Turn sound on" } else { "Turn sound off" }}
    on.press={sound.toggle()}
    ...
  >
    <Icon name={if sound.is_muted { icons.volume_x } else { icons.volume_2 }}/>
  </IconButton>
}

// A browser sends no click for a tap while another finger is down, so this hears the finger lift.
pub view IconButton(on.press, children: view(), ...button) {
  <button
    class="ghost icon"
    on.click={on.press()}
    on.touchend={
      if is_tap(event.handle) {
        // A lone finger would go on to click, and so count twice.
        event.prevent_default()
        on.press()
      }
    }
    ...
  >
    children()
  </button>
}

// Whether a finger has lifted inside the button. A touch that the browser took for a scroll or a
// pinch can't be canceled.
fn is_tap(handle: EventHandle) -> Bool {
  lift = browser.event_of(handle)?.as<TouchEvent>() else return false
  box = lift.current_target?.as<Element>()?.get_bounding_client_rect() else return false
  lift.cancelable and lift.changed_touches.any(finger => {
    box.left <= finger.client_x <= box.right and box.top <= finger.client_y <= box.bottom
  })
}
