// A player for tests, who knows where the steps are.
import ./climber { Stride }
import ./game { Controls, Game }
import ./reach { can_hop, nearest_footing, steer }
import ./steps { px }

// Walks to the take-off for the next step, and jumps from there.
pub fn next_stride(game: Game) -> Stride {
  steps = game.tower.steps
  (here, next) = (steps[game.last_step], steps[game.last_step + 1])
  if not game.climber.is_standing() {
    heading = steer(game.climber, nearest_footing(next, here))
    return Stride { heading, floats: not can_hop(steps, game.tower.draughts, game.last_step) }
  }

  if is_at(game, nearest_footing(here, next)) { return Stride { jumps: true } }
  Stride { heading: steer(game.climber, nearest_footing(here, next)) }
}

fn is_at(game: Game, x: Int) -> Bool {
  game.climber.body.dx == 0 and (game.climber.body.x - x).abs() <= 3 * px
}

pub fn climb_to(edit game: Game, step: Int) {
  deadline = game.now + 400 * (step - game.last_step)
  while game.last_step < step and game.now < deadline {
    game.advance(Controls { stride: next_stride(game) })
  }

  expect game.last_step >= step
}

pub fn walk_to(edit game: Game, x: Int) {
  while not is_at(game, x) {
    game.advance(Controls { stride: Stride { heading: steer(game.climber, x) } })
  }
}

pub fn stand(edit game: Game, ticks: Int) {
  for _ in 0..ticks { game.advance(Controls {}) }
}
