// Helpers that set up a game for a test to go on with.
import ./autopilot { climb_to, walk_to }
import ./builder { TowerNumber }
import ./draught { Draught }
import ./game { Game }
import ./reach { nearest_footing }

// The water has run for as long as it does before the page's first frame.
pub fn after_head_start(number: TowerNumber) -> Game {
  var game = Game.in_tower(number)
  for _ in 0..4 * 60 { game.idle() }
  game
}

pub fn go_to_take_off(edit game: Game, draught: Draught) {
  climb_to(edit game, draught.from)
  steps = copy game.tower.steps
  walk_to(edit game, nearest_footing(steps[draught.from], steps[draught.from + 1]))
}

// She stands at the take-off for the tower's first draught.
pub fn at_first_draught(number: TowerNumber) -> (Game, Draught) {
  var game = after_head_start(number)
  draught = game.tower.draughts[0]
  go_to_take_off(edit game, draught)
  (game, draught)
}
