// The buttons for a touch screen.
import icons { Icon }
import ./input { Button }
import ./keys { icon_of }

pub view Pad() {
  <div class="pad" on.contextmenu={event.prevent_default()}>
    <Steering/>
    <div class="actions">
      <PadButton button={:turn} label="Turn the umbrella over"/>
      <PadButton button={:spin} label="Spin"/>
      <PadButton button={:jump} label="Jump, and hold to float"/>
    </div>
  </div>
}

fn finger(event: PointerEvent) -> Text { "finger {event.id}" }

// Left and right are one strip, so that a thumb can slide from one to the other without lifting.
view Steering() {
  fn side_under(event: PointerEvent) -> Button {
    if event.x < event.width / 2.0 { :left } else { :right }
  }

  <div
    class="steering"
    role="group"
    aria-label="Walk left or right"
    on.pointerdown={input.press(finger(event), side_under(event))}
    on.pointermove={
      if input.is_down(finger(event)) { input.hold(finger(event), side_under(event)) }
    }
    on.pointerup={input.release(finger(event))}
    on.pointercancel={input.release(finger(event))}
  >
    for side in [Button.left, Button.right] {
      <span class.held={input.is_held(side)}><Icon name={icon_of(side)}/></span>
    }
  </div>
}

// The empty `on.pointermove` keeps the finger with the button when it drifts off the edge.
view PadButton(button: Button, label: Str) {
  <button
    class="does-{button.name}"
    class.held={input.is_held(button)}
    aria-label={label}
    tabindex="-1"
    on.pointerdown={input.press(finger(event), button)}
    on.pointermove={}
    on.pointerup={input.release(finger(event))}
    on.pointercancel={input.release(finger(event))}
  >
    <Icon name={icon_of(button)}/>
  </button>
}
