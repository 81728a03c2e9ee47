// Points the way to the next step, when that's off the side of the screen.
import ./game { Game }
import ./steps { tower_width }

pub type Side = left | right

// This is all that the page is told of the step: which way it lies, and the height of its top.
pub data Arrow { side: Side, top: Int }

// The screen shows the tower from `left` to `right`.
pub fn arrow_for(game: Game, left: Int, right: Int) -> Arrow? {
  require left < right

  // There's one just when she's on a step, and no part of the one after it is on the screen.
  claim (result is not none)
    == (game.climber.body.ground is some(on)
      and game.tower.steps.get(on + 1) is some(step)
      and max(step.left, left) >= min(step.right, right))

  // It's level with that step's top, and all of the step is beyond the edge that it points to.
  claim if result is some(arrow) {
    game.climber.body.ground is some(on)
      and game.tower.steps.get(on + 1) is some(step)
      and arrow.top == step.top
      and (if arrow.side == :left { step.right <= left } else { step.left >= right })
  }

  // While she's on the screen, it never sends her away from the step.
  claim if result is some(arrow) and left <= game.climber.body.x <= right {
    game.climber.body.ground is some(on)
      and (arrow.side == :left) == (game.tower.steps[on + 1].middle() < game.climber.body.x)
  }

  claim if game.is_won() or (left <= 0 and right >= tower_width) { result is none }

  here = try game.climber.body.ground
  next = try game.tower.steps.get(here + 1)
  if next.right <= left { return Arrow { side: :left, top: next.top } }
  if next.left >= right { return Arrow { side: :right, top: next.top } }
  none
}
