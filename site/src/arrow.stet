// The arrow at the side of the screen, which points to the water on the next step.
import icons { Icon }
import ./paint/camera { pixels }
import ./session
import ./stage

// It doesn't fade out, so it can't be left pointing at water that's no longer on the next step.
pub view ArrowToWater() {
  shown = stage.in_view else return
  arrow = session.arrow_in(shown) else return

  <div
    class="arrow to-{arrow.side.name}"
    style.top="{100.0 * shown.share_down_to(pixels(arrow.top))}%"
  >
    <Icon name={if arrow.side == :left { icons.arrow_big_left } else { icons.arrow_big_right }}/>
  </div>
}
