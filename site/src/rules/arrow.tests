import ../paint/camera { Screen, following, pixels }
import ./autopilot { climb_to, stand, walk_to }
import ./builder { TowerNumber }
import ./climber { Stride }
import ./game { Controls }
import ./steps { px }

fn on_step(step: Int, tower: TowerNumber = 1) -> Game {
  var game = Game.in_tower(tower)
  climb_to(edit game, step)
  game
}

// The arrow for water that's `rise` pixels over her feet.
fn just_over_her(game: Game, side: Side, rise: Int = 48) -> Arrow {
  Arrow { side, top: game.climber.body.y + rise * px }
}

// The arrow in a window of 390 by 800, once the camera has settled.
fn on_a_phone(game: Game, facing: Int) -> Arrow? {
  (feet, screen) = (game.climber.body, Screen { width: 390.0, height: 800.0 })
  (left, right) = following(pixels(feet.x), pixels(feet.y), facing, screen).bounds(screen).sides()
  arrow_for(game, left, right)
}

// Step 26 is wet from end to end, which is from 152 to 224.
test "there's an arrow only while none of the next step's water is on the screen" {
  game = on_step(25)
  expect arrow_for(game, 224 * px, 724 * px) == just_over_her(game, :left)
  expect arrow_for(game, 224 * px - 1, 724 * px) is none
  expect arrow_for(game, 160 * px, 200 * px) is none
  expect arrow_for(game, -348 * px, 152 * px + 1) is none
  expect arrow_for(game, -348 * px, 152 * px) == just_over_her(game, :right)
}

test "there's none in any tick of a jump, and it's back as she lands" {
  var game = on_step(35)
  walk_to(edit game, 200 * px)
  game.advance(Controls { stride: Stride { jumps: true } })
  expect not game.climber.is_standing()
  while not game.climber.is_standing() {
    expect arrow_for(game, 0, 500 * px) is none
    stand(edit game, 1)
  }

  expect arrow_for(game, 0, 500 * px) == just_over_her(game, :right)
}

test "after a fall it's for the water on the step after the floor, though she has been higher" {
  var game = on_step(37)
  walk_to(edit game, 200 * px)
  stand(edit game, 60)
  expect game.climber.body.ground == 35 and game.visited.has(37)
  expect arrow_for(game, 0, 500 * px) == just_over_her(game, :right)
}

test "no step comes after the roof" {
  set_time_limit(2m)
  game = on_step(45)
  expect arrow_for(game, 880 * px, 1380 * px) is none and arrow_for(game, -500 * px, 0) is none
}

// Step 39 is from 136 to 208, and step 24 from 568 to 664.
test "there's none for a dry step" {
  set_time_limit(2m)
  (step, x, facing) = each((38, 438, 1), (23, 333, -1))
  var game = on_step(step)
  walk_to(edit game, x * px)
  stand(edit game, 20 * 60)
  expect game.climber.body.ground == step and on_a_phone(game, facing) is none
}

test "it comes when a spin wets the step, and goes when that has dried" {
  set_time_limit(2m)

  // She fills the umbrella under the leak of step 36.
  var game = on_step(36)
  walk_to(edit game, 616 * px)
  game.advance(Controls { turns: true })
  while game.water.umbrella.held < 18 { stand(edit game, 1) }
  climb_to(edit game, 38)
  walk_to(edit game, 438 * px)
  stand(edit game, 20 * 60)
  expect on_a_phone(game, 1) is none

  walk_to(edit game, 396 * px)
  game.advance(Controls { stride: Stride { heading: -1 }, spins: true })
  spun_at = game.now
  stand(edit game, 60)
  expect arrow_for(game, 228 * px, 728 * px) is not none
  walk_to(edit game, 438 * px)
  while game.now <= spun_at + 14 * 60 {
    expect on_a_phone(game, 1) == just_over_her(game, :left, rise: 17)
    stand(edit game, 1)
  }

  stand(edit game, 2 * 60)
  expect on_a_phone(game, 1) is none
}

// Step 28 is from 544 to 624, and only its last 8 pixels are wet. The window ends at 593.
test "the dry part of a step doesn't count as being in view" {
  set_time_limit(2m)
  var game = on_step(27, tower: 12)
  walk_to(edit game, 303 * px)
  stand(edit game, 20 * 60)
  expect on_a_phone(game, 1) == just_over_her(game, :right, rise: 67)
}
