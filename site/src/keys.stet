// Shows the player which control does what.
import icons { Icon }
import ./input { Button }

table key_name(button: Button) -> Str {
  :left  => "←"
  :right => "→"
  :jump  => "Space"
  :turn  => "↓"
  :spin  => "X"
}

pub fn icon_of(button: Button) -> icons.Drawing {
  match button {
    :left => icons.chevron_left
    :right => icons.chevron_right
    :jump => icons.chevrons_up
    :turn => icons.umbrella
    :spin => icons.tornado
  }
}

// The style sheet shows the key's name on a keyboard, and the button's icon on a touch screen.
pub view Cap(button: Button) {
  <kbd class="cap does-{button.name}">
    <span class="for-keys">{key_name(button)}</span>
    <span class="for-touch"><Icon name={icon_of(button)}/></span>
  </kbd>
}

pub view ControlList() {
  <dl class="controls">
    <dt><Cap button={:left}/><Cap button={:right}/></dt>
    <dd>"Walk"</dd>
    <dt><Cap button={:jump}/></dt>
    <dd>"Jump, and hold to float"</dd>
    <dt><Cap button={:turn}/></dt>
    <dd>"Turn the umbrella over to catch drips"</dd>
    <dt><Cap button={:spin}/></dt>
    <dd>"Spin, and fling what you caught"</dd>
  </dl>
}
