// Which landings are on faith.
import ./autopilot { climb_to, next_stride, stand, walk_to }
import ./builder
import ./climber { Stride }
import ./game { Controls, Game }
import ./reach { nearest_footing }
import ./steps { px, tile }
import ./wetness { Spot }

fn after_head_start(number: builder.TowerNumber) -> Game {
  var game = Game(builder.build(number))
  for _ in 0..4 * 60 { game.idle() }
  game
}

fn stars(game: Game) -> List<Int> { game.landings_on_faith.map(landing => landing.step) }

fn stars_of_climb(number: builder.TowerNumber) -> List<Int> {
  var game = after_head_start(number)
  climb_to(edit game, game.tower.roof_index())
  stars(game)
}

// A stray drop gets there just before her on step 20 of tower 1, and steps 10 and 27 of tower 2.
test "every blind jump of a climb gets its star" {
  set_time_limit(2m)
  expect stars_of_climb(1)
    == [10, 12, 13, 15, 20, 24, 27, 28, 29, 30, 32, 33, 34, 37, 38, 39, 41, 42, 43, 44]
  expect stars_of_climb(2)
    == [10, 12, 13, 15, 20, 22, 24, 27, 28, 29, 30, 32, 33, 34, 37, 38, 39, 41, 43, 44]

  (third, fourth) = (stars_of_climb(3), stars_of_climb(4))
  expect (third.size, fourth.size) == (21, 18)
  expect [10, 12, 13, 15, 22, 24, 27, 28, 29, 30, 32, 33, 34, 37, 38, 39, 41, 42, 43, 44].all(
    step => third.has(step)
  )
  expect [12, 13, 15, 22, 24, 30, 32, 33, 34, 37, 38, 39, 41, 42, 43, 44].all(
    step => fourth.has(step)
  )
}

fn is_dry(game: Game, step: Int) -> Bool {
  game.water.wetness.marks.all((spot, wetted_at) => {
    spot.top != game.tower.steps[step].top or game.now - wetted_at >= 14 * 60
  })
}

// She holds 18 drops at the take-off on step 12 of tower 1. That step and the next are dry.
fn before_step_13() -> Game {
  var game = after_head_start(1)
  steps = copy game.tower.steps
  climb_to(edit game, 11)
  walk_to(edit game, 706 * px)
  game.advance(Controls { turns: true })
  while game.water.umbrella.held < 36 { stand(edit game, 1) }
  climb_to(edit game, 12)
  walk_to(edit game, nearest_footing(steps[12], steps[13]))
  game.advance(Controls { spins: true })
  stand(edit game, 20 * 60)
  expect game.water.umbrella.held == 18 and is_dry(game, 12) and is_dry(game, 13)
  game
}

// The ticks are counted from the jump.
fn jump_to_step_13(edit game: Game, floats: Bool, spins_at: Int? = none, turns_at: Int? = none) {
  for tick in 0..240 {
    stride = Stride { ..next_stride(game), floats }
    game.advance(Controls { stride, spins: spins_at == tick, turns: turns_at == tick })
    if game.climber.is_standing() { break }
  }

  expect game.climber.body.ground == 13
}

fn is_wet_at_her_feet(game: Game) -> Bool {
  game.water.wetness.shows_near(game.climber.body, game.now)
}

test "a spin in mid-air that wets the place before she lands costs the star" {
  var game = before_step_13()
  jump_to_step_13(edit game, true, spins_at: 5)
  expect is_wet_at_her_feet(game) and not stars(game).has(13)
}

test "a spin in mid-air whose drops land after her doesn't cost the star" {
  var game = before_step_13()
  jump_to_step_13(edit game, false, spins_at: 30)
  expect is_dry(game, 13) and game.water.umbrella.thrown > 18 and stars(game).has(13)
}

test "a spill in mid-air that wets the place before she lands costs the star" {
  var game = before_step_13()
  jump_to_step_13(edit game, true, turns_at: 22)
  expect is_wet_at_her_feet(game) and not stars(game).has(13)
}

// She has spun her 18 drops, and they have all run off step 13.
fn after_spin() -> Game {
  var game = before_step_13()
  game.advance(Controls { spins: true })
  stand(edit game, 5 * 60)
  game
}

test "a place that showed as she jumped was seen, even if it dries before she lands" {
  ticks_left = each(15, 1, 0)
  var game = after_spin()
  var rehearsal = copy game
  jump_to_step_13(edit rehearsal, false)
  while game.water.wetness.shows_near(rehearsal.climber.body, game.now + ticks_left) {
    stand(edit game, 1)
  }

  jump_to_step_13(edit game, false)
  expect not is_wet_at_her_feet(game) and stars(game).has(13) == (ticks_left == 0)
}

test "a step that has dried before she jumps takes faith again" {
  var game = after_spin()
  expect not is_dry(game, 13)
  while not is_dry(game, 13) { stand(edit game, 1) }
  jump_to_step_13(edit game, false)
  expect stars(game).has(13)
}
