import ./autopilot { climb_to, stand, walk_to }
import ./climber { Stride }
import ./game { Controls }
import ./steps { px }

fn on_step(step: Int) -> Game {
  var game = Game.in_tower(1)
  climb_to(edit game, step)
  game
}

// The arrow for a step that's 48 pixels over her feet.
fn just_over_her(game: Game, side: Side) -> Arrow {
  Arrow { side, top: game.climber.body.y + 48 * px }
}

// Step 26 is from 152 to 224.
test "there's an arrow only while none of the next step is on the screen" {
  game = on_step(25)
  expect arrow_for(game, 224 * px, 724 * px) == just_over_her(game, :left)
  expect arrow_for(game, 224 * px - 1, 724 * px) is none
  expect arrow_for(game, 160 * px, 200 * px) is none
  expect arrow_for(game, -348 * px, 152 * px + 1) is none
  expect arrow_for(game, -348 * px, 152 * px) == just_over_her(game, :right)
}

test "there's none in any tick of a jump, and it's back as she lands" {
  var game = on_step(35)
  walk_to(edit game, 200 * px)
  game.advance(Controls { stride: Stride { jumps: true } })
  expect not game.climber.is_standing()
  while not game.climber.is_standing() {
    expect arrow_for(game, 0, 500 * px) is none
    stand(edit game, 1)
  }

  expect arrow_for(game, 0, 500 * px) == just_over_her(game, :right)
}

test "after a fall it's for the step after the floor, though she has been higher" {
  var game = on_step(37)
  walk_to(edit game, 200 * px)
  stand(edit game, 60)
  expect game.climber.body.ground == 35 and game.visited.has(37)
  expect arrow_for(game, 0, 500 * px) == just_over_her(game, :right)
}

test "no step comes after the roof" {
  set_time_limit(2m)
  game = on_step(45)
  expect arrow_for(game, 880 * px, 1380 * px) is none and arrow_for(game, -500 * px, 0) is none
}
