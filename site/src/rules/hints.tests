import ./autopilot { climb_to, stand, walk_to }
import ./game { Controls }

test "the hints teach jumping, catching, spinning and floating, in that order" {
  var game = Game.in_tower(1)
  expect hint_for(game) == :jump
  climb_to(edit game, 1)
  expect hint_for(game) is none

  // Step 9 is the first in the Gutters, and has a leak over its middle.
  climb_to(edit game, 9)
  expect hint_for(game) == :turn_over
  walk_to(edit game, game.tower.steps[9].middle())
  game.advance(Controls { turns: true })
  expect hint_for(game) == :fill
  stand(edit game, 200)
  expect hint_for(game) == :spin
  game.advance(Controls { spins: true })
  stand(edit game, 100)
  expect hint_for(game) is none

  // The first glide is from step 18.
  climb_to(edit game, 18)
  expect hint_for(game) == :turn_back
  game.advance(Controls { turns: true })
  expect hint_for(game) == :float
  climb_to(edit game, 19)
  expect hint_for(game) is none
}

test "a spin with no water is explained for two seconds" {
  var game = Game.in_tower(1)
  game.advance(Controls { spins: true })
  stand(edit game, 118)
  expect hint_for(game) == :nothing_to_throw
  stand(edit game, 1)
  expect hint_for(game) == :jump
}

test "towers 2 and 3 say how to ride at the take-off, and that a bowl won't do" {
  (number, hint) = each((2, Hint.ride_up), (3, Hint.ride_across))
  var game = Game.in_tower(number)
  from = game.tower.draughts[0].from
  climb_to(edit game, from - 1)
  expect hint_for(game) is none
  climb_to(edit game, from)
  expect hint_for(game) == hint
  game.advance(Controls { turns: true })
  expect hint_for(game) == :open_up
  game.advance(Controls { turns: true })
  climb_to(edit game, from + 1)
  expect hint_for(game) is none
}

test "in a later tower, the hint on each step is the one that tower 1 has there" {
  set_time_limit(3m)
  var game = Game.in_tower(each(4, 5, 6, 7, 12, 999)), first = Game.in_tower(1)
  for step in 1..45 {
    climb_to(edit game, step)
    climb_to(edit first, step)
    expect hint_for(game) == hint_for(first)
  }
}
