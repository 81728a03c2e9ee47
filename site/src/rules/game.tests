import ./autopilot { climb_to, stand, walk_to }
import ./builder { TowerNumber, tower_count }
import ./leak { Leak }
import ./questions { stars }
import ./reach
import ./situations { after_head_start }
import ./steps { Step, floor_at }

// Only the first step has a leak, and its water runs away from the second.
fn small_game() -> Game {
  steps: List<Step> = [
    floor_at(0),
    Step { left: 160 * px, right: 240 * px, top: 60 * px, lean: :left },
    Step { left: 296 * px, right: 376 * px, top: 120 * px },
    Step { left: 432 * px, right: 512 * px, top: 180 * px },
    floor_at(250 * px),
  ]
  leaks: List<Leak> = [Leak { x: 230 * px, y: 240 * px, period: 5 }]
  var game = Game(tower.checked(steps, [], leaks) else panic("it can be climbed"))
  for _ in 0..200 { game.idle() }
  game
}

test "landings on dry steps are on faith, and one on a wet step isn't" {
  var game = small_game()
  climb_to(edit game, 4)
  expect game.is_won() and stars(game) == [2, 3, 4]

  landing = game.landings_on_faith[0]
  expect landing.place.y == 120 * px and landing.path.last() == landing.place
  expect landing.path[0].y == 60 * px
}

test "a step that a spin has wetted takes no faith, until it has dried" {
  seconds_waited = each(2, 20)
  var game = small_game()
  climb_to(edit game, 1)
  walk_to(edit game, 226 * px)
  game.advance(Controls { turns: true })
  stand(edit game, 120)
  game.advance(Controls { spins: true })
  stand(edit game, 20)

  // This keeps the leak off the umbrella, which would shed some of it onto the next step.
  walk_to(edit game, 180 * px)
  stand(edit game, seconds_waited * 60)
  climb_to(edit game, 2)
  expect stars(game).size == (if seconds_waited == 2 { 0 } else { 1 })
}

// She stands on the first step, with this many drops in the umbrella.
fn holding(drops: Int) -> Game {
  var game = small_game()
  climb_to(edit game, 1)
  walk_to(edit game, 226 * px)
  game.advance(Controls { turns: true })
  while game.water.umbrella.held < drops { stand(edit game, 1) }
  game
}

test "a spin in mid-air follows her through the jump, and shows the next step" {
  var game = holding(18)
  game.advance(Controls { stride: Stride { jumps: true } })
  for tick in 0..18 {
    game.advance(Controls { spins: tick == 0 })
    (feet, newest) = (game.climber.body, game.water.drops.last_where(drop => drop.is_flung))
    expect feet.ground is none and game.water.umbrella.thrown == tick + 1

    // The drop has had one tick of flight.
    expect newest is some(drop)
      and (drop.body.x - feet.x).abs() < 10 * px
      and 54 * px < drop.body.y - feet.y < 60 * px
  }

  stand(edit game, 90)
  climb_to(edit game, 2)
  expect stars(game).is_empty()
}

test "a spin that empties the umbrella in mid-air lets her float down" {
  var game = holding(5)
  walk_to(edit game, 180 * px)
  game.advance(Controls { stride: Stride { jumps: true } })
  for tick in 0..30 {
    game.advance(Controls { stride: Stride { floats: true }, spins: tick == 0 })
  }

  expect game.climber.is_floating and game.water.umbrella.spilled == 0
}

test "a turn comes before a spin in the same tick, so every drop spills and none is flung" {
  var game = holding(36)
  game.advance(Controls { spins: true, turns: true })
  umbrella = game.water.umbrella
  expect (umbrella.held, umbrella.spilled, umbrella.thrown) == (0, 36, 0)
}

test "coming back to a step that she has stood on takes no more faith" {
  var game = small_game()
  climb_to(edit game, 2)
  walk_to(edit game, 400 * px)
  stand(edit game, 60)
  expect game.last_step == 0
  climb_to(edit game, 2)
  expect stars(game) == [2]
}

test "an upturned umbrella doesn't float" {
  turns = each(false, true)
  var game = small_game()
  game.advance(Controls { turns, stride: Stride { jumps: true } })
  for _ in 0..30 { game.advance(Controls { stride: Stride { floats: true } }) }
  expect game.climber.is_floating != turns
}

test "the clock counts the climb, and not the time before or after it" {
  var game = small_game()
  expect game.climb_ticks == 0
  climb_to(edit game, 4)
  expect game.climb_ticks == game.now - 200
  won_at = game.climb_ticks
  stand(edit game, 10)
  expect game.climb_ticks == won_at
}

test "towers can be climbed from the ground to the roof, through every storey" {
  set_time_limit(3m)
  var game = Game.in_tower(each(1..=12))
  var storeys = Set<Storey>()
  for step in 1..=game.tower.roof_index() {
    climb_to(edit game, step)
    storeys.add(game.storey())
  }

  expect game.is_won() and storeys.size == 5 and game.storey() == :belfry
}

// The sums of its steps, leaks and drops were taken before there were any draughts.
test "tower 1 is as it always was" {
  var game = after_head_start(1)
  climb_to(edit game, 45)
  expect (game.climb_ticks, stars(game).size, game.tower.draughts.size) == (3157, 20, 0)
  expect game.tower.steps.sum(step => step.left + 3 * step.right + 7 * step.top) == 42_578_000
  expect game.tower.leaks.sum(leak => leak.x + 3 * leak.y + leak.period) == 6_087_234
  expect game.water.drops.sum(drop => drop.body.x + 3 * drop.body.y) == 301_462_015
}

test "a spin of 18 drops at the take-off shows the next step" {
  set_time_limit(5m)
  tower = builder.build(each(1..=tower_count))
  for from in 0..tower.roof_index() { expect spin_wets(tower, from) }
}

// This has no leaks but one that fills the umbrella, so any water on the next step was thrown.
fn spin_wets(tower: Tower, from: Int) -> Bool {
  steps = tower.steps
  climber = Climber {
    body: resting(steps, from, reach.nearest_footing(steps[from], steps[from + 1])),
  }

  var water = Water()
  water.turn_umbrella(climber.body)
  for _ in 0..18 {
    water.drip([Leak { x: climber.body.x, y: climber.body.y + 5401, period: 1 }], 0)
    water.flow(steps, [], 0)
    water.meet_umbrella(climber.body, 0)
  }

  expect water.umbrella.held == 18
  water.start_spin()
  for now in 0..90 {
    water.spin(climber)
    water.flow(steps, tower.draughts, now)
  }

  water.wetness.marks.any((spot, _) => spot.top == steps[from + 1].top)
}

test "whatever is pressed, she stays in the tower and no water goes missing" (
  number: TowerNumber,
  presses: List<(Controls, u8)>,
) {
  var game = Game.in_tower(number)
  for (controls, ticks) in presses {
    for _ in 0..ticks % 16 { game.advance(controls) }
    expect game.climber.body.y >= 0
    expect game.water.umbrella.thrown <= game.water.umbrella.caught
  }
}

test "every storey begins with a step that the leaks show, and the higher ones have dry steps" {
  set_time_limit(5m)
  var game = Game.in_tower(each(1..=tower_count))
  for _ in 0..400 { game.idle() }
  steps = game.tower.steps
  wet_tops = Set.of(game.water.wetness.marks.keys().map(spot => spot.top))
  for index in 1..steps.size {
    if steps[index - 1].is_floor() or index <= 8 { expect wet_tops.has(steps[index].top) }
  }

  expect steps.count(step => not wet_tops.has(step.top)) >= 10
}

test "water doesn't pile up on her umbrella while she waits beside the first step" {
  // In tower 24 she starts with her umbrella under the end of that step.
  var game = Game.in_tower(24)
  stand(edit game, 30 * 60)
  settled = game.water.drops.size
  stand(edit game, 30 * 60)
  expect game.water.drops.size < settled + 50
}

test "in five minutes of tower 999, no drop is in the air for over 5 seconds and none piles up" {
  set_time_limit(5m)
  var game = Game.in_tower(999), after_a_minute = 0, longest = 0
  for tick in 1..=5 * 60 * 60 {
    game.advance(Controls {})
    for drop in game.water.drops { longest = max(longest, drop.air_ticks) }
    if tick == 60 * 60 { after_a_minute = game.water.drops.size }
  }

  // The rain alone takes over 90 ticks to fall.
  expect 90 < longest <= 300
  expect (game.water.drops.size - after_a_minute).abs() * 10 <= after_a_minute
}
