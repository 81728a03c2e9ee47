// Shows the hint that the rules have chosen, with the key or button that it speaks of.
import ./input { Button }
import ./keys { Cap }
import ./rules/hints { Hint }
import ./session

table button_for(hint: Hint) -> Button? {
  :jump or :float or :ride_up or :ride_across => :jump
  :turn_over or :turn_back or :open_up or :nothing_to_throw => :turn
  :spin                                       => :spin
  :fill                                       => none
}

pub view Hints() {
  <div class="hints" role="status">
    if session.hint is some(hint) {
      <p class="hint" key={hint.name}>
        if button_for(hint) is some(button) { <Cap button={button}/> }
        <span>{hint.text}</span>
      </p>
    }
  </div>
}
