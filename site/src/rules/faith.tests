// Which landings are on faith.
import random { Rng }
import ./autopilot { climb_to, next_stride, stand, walk_to }
import ./builder
import ./climber { Climber, Stride }
import ./drop { Drop }
import ./game { Controls, Game }
import ./questions { is_wet, leaks_above, stars }
import ./reach { nearest_footing, steer }
import ./situations { after_head_start }
import ./steps { px, tile }
import ./water { Water }
import ./wetness { Spot }

fn stars_of_climb(number: builder.TowerNumber) -> List<Int> {
  var game = after_head_start(number)
  climb_to(edit game, game.tower.roof_index())
  stars(game)
}

// A stray drop gets there just before her on step 20 of tower 1, and step 10 of tower 2.
test "every blind jump of a climb gets its star" {
  set_time_limit(2m)
  expect stars_of_climb(1)
    == [10, 12, 13, 15, 20, 24, 27, 28, 29, 30, 32, 33, 34, 37, 38, 39, 41, 42, 43, 44]
  expect stars_of_climb(2)
    == [10, 12, 13, 15, 20, 22, 24, 27, 29, 30, 32, 33, 34, 37, 38, 39, 41, 42, 43, 44]
  expect stars_of_climb(3)
    == [10, 12, 13, 15, 20, 22, 24, 28, 29, 30, 32, 33, 34, 37, 39, 41, 42, 43, 44]
  expect stars_of_climb(4)
    == [10, 12, 13, 15, 20, 22, 24, 27, 28, 29, 30, 32, 33, 37, 38, 39, 41, 42, 43, 44]
}

// She holds 18 drops at the take-off on step 12 of tower 1. That step and the next are dry.
fn before_step_13() -> Game {
  var game = after_head_start(1)
  steps = copy game.tower.steps
  climb_to(edit game, 11)
  walk_to(edit game, 706 * px)
  game.advance(Controls { turns: true })
  while game.water.umbrella.held < 36 { stand(edit game, 1) }
  climb_to(edit game, 12)
  walk_to(edit game, nearest_footing(steps[12], steps[13]))
  game.advance(Controls { spins: true })
  stand(edit game, 20 * 60)
  expect game.water.umbrella.held == 18 and not is_wet(game, 12) and not is_wet(game, 13)
  game
}

// The ticks are counted from the jump.
fn jump_to_step_13(edit game: Game, floats: Bool, spins_at: Int? = none, turns_at: Int? = none) {
  for tick in 0..240 {
    stride = Stride { ..next_stride(game), floats }
    game.advance(Controls { stride, spins: spins_at == tick, turns: turns_at == tick })
    if game.climber.is_standing() { break }
  }

  expect game.climber.body.ground == 13
}

fn is_wet_at_her_feet(game: Game) -> Bool {
  game.water.wetness.shows_near(game.climber.body, game.now)
}

test "a spin in mid-air that wets the place before she lands costs the star" {
  var game = before_step_13()
  jump_to_step_13(edit game, true, spins_at: 5)
  expect is_wet_at_her_feet(game) and not stars(game).has(13)
}

test "a spin in mid-air whose drops land after her doesn't cost the star" {
  var game = before_step_13()
  jump_to_step_13(edit game, false, spins_at: 30)
  expect not is_wet(game, 13) and game.water.umbrella.thrown > 18 and stars(game).has(13)
}

test "a spill in mid-air that wets the place before she lands costs the star" {
  var game = before_step_13()
  jump_to_step_13(edit game, true, turns_at: 22)
  expect is_wet_at_her_feet(game) and not stars(game).has(13)
}

// She has spun her 18 drops, and they have all run off step 13.
fn after_spin() -> Game {
  var game = before_step_13()
  game.advance(Controls { spins: true })
  stand(edit game, 5 * 60)
  game
}

test "a place that showed as she jumped was seen, even if it dries before she lands" {
  ticks_left = each(15, 1, 0)
  var game = after_spin()
  var rehearsal = copy game
  jump_to_step_13(edit rehearsal, false)
  while game.water.wetness.shows_near(rehearsal.climber.body, game.now + ticks_left) {
    stand(edit game, 1)
  }

  jump_to_step_13(edit game, false)
  expect not is_wet_at_her_feet(game) and stars(game).has(13) == (ticks_left == 0)
}

test "a step that has dried before she jumps takes faith again" {
  var game = after_spin()
  expect is_wet(game, 13)
  while is_wet(game, 13) { stand(edit game, 1) }
  jump_to_step_13(edit game, false)
  expect stars(game).has(13)
}

// Plays a game, and works out from what can be seen of it which landings should have a star.
type Referee {
  game: Game,
  // The spots that showed when she last stood, and those that her own drops have wetted since.
  seen: Set<Spot> = Set(),
  her_drops: List<Drop> = [],
  stars: List<Int> = [],
}

fn Referee.play(edit self, controls: Controls) {
  // A tick begins with her move, and the water's comes after it.
  var climber = copy @game.climber
  floats = controls.stride.floats and not @game.water.umbrella.is_upturned
  climber.advance(@game.tower.steps, @game.tower.draughts, Stride { ..controls.stride, floats })
  feet = climber.body
  if @game.climber.is_standing() and feet.ground != @game.climber.body.ground {
    showing = @game.water.wetness.marks.filter((_, wetted_at) => @game.now - wetted_at < 14 * 60)
    @seen = Set.of(showing.keys())
  }

  if feet.ground is some(step) and not @game.visited.has(step) {
    was_seen = @seen.any(spot => {
      spot.top == feet.y and spot.left - 16 * px <= feet.x < spot.left + tile + 16 * px
    })

    if not was_seen { @stars.push(step) }
  }

  @her_drops.append(drops_let_go(@game.water, climber, controls))
  @game.advance(controls)
  @follow_her_drops()
  expect stars(@game) == @stars
}

fn drops_let_go(water: Water, climber: Climber, controls: Controls) -> List<Drop> {
  if not (controls.turns or controls.spins or water.umbrella.is_spinning()) { return [] }
  var after = copy water
  if controls.turns { after.turn_umbrella(climber.body) }
  if controls.spins { after.start_spin() }
  after.spin(climber)
  after.drops[water.drops.size..]
}

// Each is found again by its place. One that isn't there has drained or been caught.
fn Referee.follow_her_drops(edit self) {
  for edit drop in @her_drops {
    drop.advance(@game.tower.steps, @game.tower.draughts)
    at = drop.body
    if drop.is_running() { @seen.add(Spot { left: at.x - at.x % tile, top: at.y }) }
  }

  @her_drops = @her_drops.filter_map(hers => {
    if @game.water.drops.has(hers) { return hers }
    @game.water.drops.first_where(drop => {
      (drop.body.x, drop.body.y, drop.bounces) == (hers.body.x, hers.body.y, hers.bounces + 1)
    })
  })
}

// Stands under this step's leak with a bowl, if it has one.
fn Referee.fill_umbrella(edit self) {
  leak = copy leaks_above(@game.tower, @game.last_step).first() else return
  for _ in 0..200 {
    stride = Stride { heading: steer(@game.climber, leak.x) }
    @play(Controls { stride, turns: not @game.water.umbrella.is_upturned })
  }
}

// Goes for the next step, with a spin and a turn before the jump, during it or not at all.
fn Referee.try_next_step(edit self, edit rng: Rng) {
  (from, floats) = (@game.last_step, rng.chance(0.5))
  (spins_at, turns_at) = (rng.below(150), rng.below(200))
  for tick in 0..400 {
    stride = next_stride(@game)
    @play(Controls {
      stride: Stride { ..stride, floats: stride.floats or floats },
      spins: tick == spins_at,
      turns: tick == turns_at,
    })

    if @game.last_step != from { return }
  }
}

// Runs on, which takes her off the end of a step, and may land her on one that she has skipped.
fn Referee.wander(edit self, edit rng: Rng) {
  stride = Stride { heading: if rng.chance(0.5) { 1 } else { -1 }, floats: rng.chance(0.5) }
  jumps_at = rng.below(40)
  for tick in 0..60 {
    @play(Controls { stride: Stride { ..stride, jumps: tick == jumps_at } })
  }

  while not @game.climber.is_standing() { @play(Controls {}) }
}

test "however she climbs, the stars are for just the places that she hadn't seen" {
  set_time_limit(5m)
  number = each(1..=40) * 24
  var rng = random.new(number), referee = Referee { game: after_head_start(number) }
  for _ in 0..50 {
    if rng.chance(0.7) { referee.fill_umbrella() }
    if rng.chance(0.1) { referee.wander(edit rng) }
    if referee.game.is_won() { break }

    // A long wait lets a spin's marks dry at about the time that she jumps.
    if rng.chance(0.15) and referee.game.water.umbrella.held > 0 {
      for tick in 0..rng.between(14 * 60, 15 * 60) { referee.play(Controls { spins: tick == 0 }) }
    }

    referee.try_next_step(edit rng)
  }
}
