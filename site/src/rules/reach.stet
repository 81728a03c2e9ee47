// Whether she can get from one step to another. There's no formula for her reach that could drift
// from the game. A pilot tries the jump, with the same Climber and the same keys as the player has.
import ./body { resting }
import ./climber { Climber, Heading, Stride, run_grip }
import ./steps { Step, px }

// The pilot jumps from a standstill, this far short of the edge, which leaves a player some slack.
const edge_margin = 12 * px

const longest_jump_ticks = 240

// The place on `step` that's nearest to `other`, but safely away from its ends.
pub fn nearest_footing(step: Step, other: Step) -> Int {
  toward = if other.is_floor() { step.middle() } else { other.middle() }
  max(min(toward, step.right - edge_margin), step.left + edge_margin)
}

// The key to hold so that she comes to a stop at `x`.
pub fn steer(climber: Climber, x: Int) -> Heading {
  dx = climber.body.dx
  stops_at = climber.body.x + dx * dx.abs() / (2 * run_grip)
  if stops_at > x + 3 * px { return -1 }
  if stops_at < x - 3 * px { return 1 }
  0
}

// The index of the step that she lands on, when the pilot jumps from one step for the next.
pub fn landing_of_jump(steps: [Step], from: Int, floats: Bool) -> Int? {
  (here, next) = (steps[from], steps[from + 1])
  aim = nearest_footing(next, here)
  var climber = Climber { body: resting(steps, from, nearest_footing(here, next)) }
  for tick in 0..longest_jump_ticks {
    climber.advance(steps, Stride { heading: steer(climber, aim), jumps: tick == 0, floats })
    if climber.is_standing() { break }
  }

  climber.body.ground
}

// A hop needs no floating, so she can make it with her umbrella full of water.
pub fn can_hop(steps: [Step], from: Int) -> Bool { landing_of_jump(steps, from, false) == from + 1 }

pub fn can_reach_next(steps: [Step], from: Int) -> Bool {
  can_hop(steps, from) or landing_of_jump(steps, from, true) == from + 1
}
