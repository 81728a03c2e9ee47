import ./autopilot { climb_to, stand, walk_to }
import ./builder
import ./game { Controls }

test "the hints teach jumping, catching, spinning and floating, in that order" {
  var game = Game(builder.build(1))
  expect hint_for(game) == :jump
  climb_to(edit game, 1)
  expect hint_for(game) is none

  // Step 9 is the first in the Gutters, and has a leak over its middle.
  climb_to(edit game, 9)
  expect hint_for(game) == :turn_over
  walk_to(edit game, game.tower.steps[9].middle())
  game.advance(Controls { turns: true })
  expect hint_for(game) == :fill
  stand(edit game, 200)
  expect hint_for(game) == :spin
  game.advance(Controls { spins: true })
  stand(edit game, 100)
  expect hint_for(game) is none

  // The first glide is from step 18.
  climb_to(edit game, 18)
  expect hint_for(game) == :turn_back
  game.advance(Controls { turns: true })
  expect hint_for(game) == :float
  climb_to(edit game, 19)
  expect hint_for(game) is none
}

test "a spin with no water is explained for two seconds" {
  var game = Game(builder.build(1))
  game.advance(Controls { spins: true })
  stand(edit game, 118)
  expect hint_for(game) == :nothing_to_throw
  stand(edit game, 1)
  expect hint_for(game) == :jump
}
