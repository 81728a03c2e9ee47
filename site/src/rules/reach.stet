// Whether she can get from one step to another. There's no formula for her reach that could drift
// from the game. A pilot tries the jump, with the same Climber and the same keys as the player has.
import ./body { is_supported, resting }
import ./climber { Climber, Heading, Stride, run_grip }
import ./draught { Draught }
import ./steps { Step, px }

// The pilot jumps from a standstill, this far short of the edge, which leaves a player some slack.
const edge_margin = 12 * px

const longest_jump_ticks = 240

// The place on `step` that's nearest to `other`, but safely away from its ends.
pub fn nearest_footing(step: Step, other: Step) -> Int {
  toward = if other.is_floor() { step.middle() } else { other.middle() }
  max(min(toward, step.right - edge_margin), step.left + edge_margin)
}

// The key to hold so that she comes to a stop at `x`.
pub fn steer(climber: Climber, x: Int) -> Heading {
  dx = climber.body.dx
  stops_at = climber.body.x + dx * dx.abs() / (2 * run_grip)
  if stops_at > x + 3 * px { return -1 }
  if stops_at < x - 3 * px { return 1 }
  0
}

// `path` is her at each tick, and each follows from the last by something that a player can press.
spec fn is_playable(steps: [Step], draughts: [Draught], path: [Climber]) -> Bool {
  every tick in 1..path.size {
    any stride: Stride { path[tick - 1].after(steps, draughts, stride) == path[tick] }
  }
}

// Some keys take her from a standstill on one step to the other. This says nothing of the pilot.
pub spec fn is_in_reach(steps: [Step], draughts: [Draught], from: Int, to: Int) -> Bool {
  any path: List<Climber> { is_way_between(steps, draughts, from, to, path) }
}

spec fn is_way_between(
  steps: [Step],
  draughts: [Draught],
  from: Int,
  to: Int,
  path: [Climber],
) -> Bool {
  path.size > 0
    and path[0] == Climber { body: path[0].body }
    and path[0].body.ground == from
    and path[0].body.dx == 0
    and is_supported(steps, path[0].body)
    and is_playable(steps, draughts, path)
    and path[path.size - 1].body.ground == to
}

// The index of the step that she lands on, when the pilot jumps from one step for the next.
pub fn landing_of_jump(steps: [Step], draughts: [Draught], from: Int, floats: Bool) -> Int? {
  claim if result is some(to) { is_in_reach(steps, draughts, from, to) }

  (here, next) = (steps[from], steps[from + 1])
  aim = nearest_footing(next, here)
  var climber = Climber { body: resting(steps, from, nearest_footing(here, next)) }
  spec start = climber
  spec var path: List<Climber> = [climber]
  for tick in 0..longest_jump_ticks {
    invariant path.size == tick + 1 and path[0] == start and path[tick] == climber
    invariant is_playable(steps, draughts, path)

    climber.advance(steps, draughts, Stride {
      heading: steer(climber, aim),
      jumps: tick == 0,
      floats,
    })

    spec path = path + [climber]
    if climber.is_standing() { break }
  }

  prove if climber.body.ground is some(to) { is_way_between(steps, draughts, from, to, path) }
  climber.body.ground
}

// A hop needs no floating, so she can make it with her umbrella full of water. No draught
// helps with one.
pub fn can_hop(steps: [Step], draughts: [Draught], from: Int) -> Bool {
  landing_of_jump(steps, draughts, from, false) == from + 1
}

pub fn can_reach_next(steps: [Step], draughts: [Draught], from: Int) -> Bool {
  can_hop(steps, draughts, from) or landing_of_jump(steps, draughts, from, true) == from + 1
}
