// A tower that can be climbed. The only way to get one is through `checked`.
import ./draught { Draught }
import ./leak { Leak }
import ./reach { can_reach_next, is_in_reach }
import ./steps { Step, floor_at, tower_width }

// The steps are in the order that they're climbed, from the ground to the roof.
pub type Tower {
  pub readonly steps: List<Step>,
  pub readonly draughts: List<Draught>,
  pub readonly leaks: List<Leak>,
}
  claim @steps.size >= 2 and @steps[0] == floor_at(0)
  claim every from in 0..@steps.size - 1 { can_reach_next(@steps, @draughts, from) }
  claim every from in 0..@steps.size - 1 { is_in_reach(@steps, @draughts, from, from + 1) }
  claim has_a_roof(@steps)

// The last step is a floor that's over all the others, so there's no falling off it.
pub spec fn has_a_roof(steps: [Step]) -> Bool {
  roof = steps.last() else return false
  roof.left == 0
    and roof.right == tower_width
    and every index in 0..steps.size - 1 { steps[index].top < roof.top }
}

// This is none unless there's a floor to start on and a roof to end on, and she can make every jump
// between them.
pub fn checked(
  take steps: List<Step>,
  take draughts: List<Draught>,
  take leaks: List<Leak>,
) -> Tower? {
  claim (result is not none)
    == (steps.size >= 2
      and steps[0] == floor_at(0)
      and has_a_roof(steps)
      and every from in 0..steps.size - 1 { can_reach_next(steps, draughts, from) })
  claim if result is some(tower) {
    tower.steps == steps and tower.draughts == draughts and tower.leaks == leaks
  }

  if steps.size < 2 or steps[0] != floor_at(0) { return none }
  roof = steps[steps.size - 1]
  if not roof.is_floor() { return none }
  for from in 0..steps.size - 1 {
    if steps[from].top >= roof.top or not can_reach_next(steps, draughts, from) { return none }
  }

  Tower { steps, draughts, leaks }
}

pub fn Tower.roof_index(self) -> Int { @steps.size - 1 }

pub fn Tower.height(self) -> Int { @steps[@roof_index()].top }

// How many floors there are between the ground and the height `y`, counting one that's at `y`.
pub fn Tower.floors_below(self, y: Int) -> Int {
  @steps.count(step => step.is_floor() and 0 < step.top <= y)
}
