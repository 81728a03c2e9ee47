// Rides on the draughts of real towers, in the whole game.
import ./autopilot { climb_to, next_stride, stand, walk_to }
import ./body { Body }
import ./builder
import ./climber { Climber, Stride }
import ./draught { Draught, still }
import ./drop { Drop }
import ./game { Controls, Game, Point }
import ./questions { dry_draughts, is_wet, leaks_above, stars }
import ./situations { after_head_start, at_first_draught, go_to_take_off }
import ./steps { px }

// Rides to the next step, and returns what she pressed.
fn ride(edit game: Game) -> List<Stride> {
  var strides: List<Stride> = [Stride { jumps: true, floats: true }]
  loop {
    game.advance(Controls { stride: strides[strides.size - 1] })
    if game.climber.is_standing() { return strides }
    strides.push(next_stride(game))
  }
}

test "drops rise in tower 2's updraught, and slant in tower 3's side draught, at every moment" {
  var (game, draught) = at_first_draught(each(2, 3))
  for _ in 0..120 {
    stand(edit game, 1)
    inside = game.water.drops.map(drop => drop.body).filter(at => draught.holds(at.x, at.y))
    expect inside.any(at => if draught.kind == :up {
      at.dy > 0
    } else {
      at.dx * draught.way > -at.dy
    })
  }
}

test "she rides to the next step, but with a bowl or without holding jump she falls short" {
  var (game, draught) = at_first_draught(each(2, 3))
  var rider = copy game
  strides = ride(edit rider)
  expect rider.climber.body.ground == draught.from + 1

  has_bowl = each(true, false)
  game.advance(Controls { turns: has_bowl })
  var in_still_air = copy game.climber, was_inside = false
  for stride in strides + List.filled(120, Stride {}) {
    game.advance(Controls { stride: Stride { ..stride, floats: has_bowl and stride.floats } })
    in_still_air.advance(game.tower.steps, [], Stride { ..stride, floats: false })
    expect game.climber == in_still_air
    if draught.holds(game.climber.body.x, game.climber.body.y) { was_inside = true }
  }

  expect was_inside and game.last_step <= draught.from
}

test "a pixel inside a side draught's upwind edge both are blown, and a pixel outside both fall" {
  tower = builder.build(3)
  draught = tower.draughts[0]
  is_inside = each(true, false)
  upwind = if draught.way > 0 { draught.left } else { draught.right }
  start = Body(upwind + draught.way * (if is_inside { px } else { -px }), draught.bottom + 50 * px)
  var drop = Drop { body: start, goes_right: true }, climber = Climber { body: start }
  drop.advance(tower.steps, tower.draughts)
  climber.advance(tower.steps, tower.draughts, Stride { floats: true })
  for moved in [drop.body, climber.body] {
    expect (moved.x - start.x, moved.y - start.y)
      == (if is_inside { 60 * draught.way } else { 0 }, -40)
  }
}

// She fills the umbrella at the last leak before tower 6's dry draught, and carries it there.
fn at_dry_draught() -> (Game, Draught) {
  var game = after_head_start(6)
  tower = copy game.tower
  draught = dry_draughts(tower)[0]
  for index in 1..=draught.from {
    climb_to(edit game, index)
    step = tower.steps[index]
    is_same_storey = tower.floors_below(step.top) == tower.floors_below(draught.bottom)
    if is_same_storey and not step.is_floor() and leaks_above(tower, index).first() is some(leak) {
      walk_to(edit game, leak.x)
      game.advance(Controls { turns: not game.water.umbrella.is_upturned })
      stand(edit game, 6 * 60)
    }
  }

  go_to_take_off(edit game, draught)
  stand(edit game, 15 * 60)
  expect game.water.umbrella.held == 36
  (game, draught)
}

test "a spin at a dry draught goes through it, wets the next step and counts just 18" {
  var (game, draught) = at_dry_draught()
  expect not is_wet(game, draught.from + 1) and game.water.umbrella.thrown == 0
  var most_inside = 0
  for tick in 0..120 {
    inside = game.water.drops.filter(drop => draught.holds(drop.body.x, drop.body.y))
    expect inside.all(drop => drop.is_hers)
    most_inside = max(most_inside, inside.size)
    game.advance(Controls { spins: tick == 0 })
  }

  expect most_inside >= 3 and is_wet(game, draught.from + 1)
  expect (game.water.umbrella.thrown, game.water.umbrella.held) == (18, 18)
}

// She has spun once and waited for that to dry, so one more spin empties the umbrella and opens it.
fn with_one_spin_left() -> (Game, Draught) {
  var (game, draught) = at_dry_draught()
  game.advance(Controls { spins: true })
  stand(edit game, 20 * 60)
  expect not is_wet(game, draught.from + 1)
  (game, draught)
}

test "a ride to a place that she hadn't seen is a star, and its path follows the ride" {
  var (game, draught) = with_one_spin_left()
  game.advance(Controls { turns: true })
  var replay = copy game.climber
  var path: List<Point> = [Point { x: replay.body.x, y: replay.body.y }], was_carried = false
  for stride in ride(edit game) {
    replay.advance(game.tower.steps, game.tower.draughts, stride)
    path.push(Point { x: replay.body.x, y: replay.body.y })
    if replay.wind != still { was_carried = true }
  }

  expect was_carried and stars(game).has(draught.from + 1)
  expect game.landings_on_faith.last()?.path == path
}

test "a drop of hers that the draught blows onto the place before she lands costs the star" {
  var (game, draught) = with_one_spin_left()
  game.advance(Controls { spins: true })
  stand(edit game, 17)

  // The drops are still in the air, so nothing shows as she takes off.
  expect not is_wet(game, draught.from + 1)
  _ = ride(edit game)
  expect game.climber.body.ground == draught.from + 1
  expect game.water.her_wetness.shows_near(game.climber.body, game.now)
  expect not stars(game).has(draught.from + 1)
}
