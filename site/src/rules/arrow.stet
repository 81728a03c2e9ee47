// Points the way to the next step, when that's off the side of the screen.
import ./game { Game }

pub type Side = left | right

// This is all that the page is told of the step: which way it lies, and the height of its top.
pub data Arrow { side: Side, top: Int }

// The screen shows the tower from `left` to `right`.
pub fn arrow_for(game: Game, left: Int, right: Int) -> Arrow? {
  here = try game.climber.body.ground
  next = try game.tower.steps.get(here + 1)
  if next.right <= left { return Arrow { side: :left, top: next.top } }
  if next.left >= right { return Arrow { side: :right, top: next.top } }
  none
}
