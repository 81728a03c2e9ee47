// Points the way to the water on the next step, when that's off the side of the screen.
import ./game { Game }
import ./steps { tile, tower_width }
import ./wetness { Spot }

pub type Side = left | right

// This is all that the page is told of that water: which way it lies, and its height.
pub data Arrow { side: Side, top: Int }

// She's standing, and water shows on this spot of the step after hers. The time is the README's, so
// that a slip in `drying_ticks` is caught.
spec fn shows_the_way(game: Game, spot: Spot) -> Bool {
  game.climber.body.ground is some(on)
    and game.tower.steps.get(on + 1) is some(step)
    and spot.top == step.top
    and step.left <= spot.left < step.right
    and game.water.wetness.marks.get(spot) is some(wetted_at)
    and game.now - wetted_at < 14 * 60
}

spec fn is_all_beyond(game: Game, side: Side, left: Int, right: Int) -> Bool {
  every spot: Spot {
    if shows_the_way(game, spot) {
      if side == :left { spot.left + tile <= left } else { spot.left >= right }
    }
  }
}

// The screen shows the tower from `left` to `right`.
pub fn arrow_for(game: Game, left: Int, right: Int) -> Arrow? {
  require left < right

  // There's one just when water shows on the next step, and all of it is beyond the same edge.
  claim (result is not none)
    == ((any spot: Spot { shows_the_way(game, spot) })
      and (is_all_beyond(game, :left, left, right) or is_all_beyond(game, :right, left, right)))

  // It points to that edge, and is level with that water.
  claim if result is some(arrow) { is_all_beyond(game, arrow.side, left, right) }
  claim every spot: Spot {
    if result is some(arrow) and shows_the_way(game, spot) { arrow.top == spot.top }
  }

  // While she's on the screen, it never sends her away from any of that water.
  spec her_x = game.climber.body.x
  claim every spot: Spot {
    if result is some(arrow) and shows_the_way(game, spot) and left <= her_x <= right {
      (arrow.side == :left) == (spot.left < her_x)
    }
  }

  claim if game.is_won() or (left <= 0 and right >= tower_width) { result is none }

  here = try game.climber.body.ground
  next = try game.tower.steps.get(here + 1)
  wet = game.water.wetness.showing_on(next, game.now)
  top = try wet.first()?.top
  if wet.all(spot => spot.left + tile <= left) { return Arrow { side: :left, top } }
  if wet.all(spot => spot.left >= right) { return Arrow { side: :right, top } }
  none
}

// Two games whose next steps show the same water get the same arrow, wherever the dry parts of
// those steps are, and whatever else their towers hold.
pub proof fn tells_nothing_of_a_dry_place(game: Game, other: Game, left: Int, right: Int) {
  require left < right
  require every spot: Spot { shows_the_way(game, spot) == shows_the_way(other, spot) }
  claim arrow_for(game, left, right) == arrow_for(other, left, right)
}
