import random { Rng }
import ./body { resting }
import ./builder { TowerNumber }
import ./climber { Stride }
import ./steps { floor_at, px }
import ./tower { Tower }
import ./umbrella { capacity }

const ground: List<Step> = [floor_at(0)]
const leaks: List<Leak> = [Leak { x: 400 * px, y: 200 * px, period: 10 }]
const under_leak = Climber { body: resting(ground, 0, 400 * px) }

// The leak lets go of `count` drops over her, and then they have time to fall.
fn after_drips(count: Int, is_upturned: Bool) -> Water {
  var water = Water()
  if is_upturned { water.turn_umbrella(under_leak.body) }
  for now in 0..count * 10 + 60 {
    if now < count * 10 { water.drip(leaks, now) }
    water.flow(ground, [], now)
    water.meet_umbrella(under_leak.body, now)
  }

  water
}

fn spin_out(edit water: Water) {
  water.start_spin()
  for _ in 0..30 { water.spin(under_leak) }
}

test "an upright umbrella sheds drops to both sides, and catches none" {
  water = after_drips(4, false)
  expect water.umbrella.held == 0
  expect water.drops.count(drop => drop.body.x < 374 * px) == 2
  expect water.drops.count(drop => drop.body.x > 426 * px) == 2
}

test "a spin throws exactly the drops that were caught" {
  count = each(0, 1, 7, 18)
  var water = after_drips(count, true)
  expect (water.umbrella.held, water.drops.size) == (count, 0)
  spin_out(edit water)
  expect (water.umbrella.held, water.drops.size) == (0, count)
}

test "a full umbrella overflows, is good for two spins, and then rights itself" {
  var water = after_drips(40, true)
  expect (water.umbrella.held, water.drops.size) == (capacity, 4)
  spin_out(edit water)
  expect (water.umbrella.held, water.drops.size) == (18, 22) and water.umbrella.is_upturned
  spin_out(edit water)
  expect (water.umbrella.held, water.drops.size) == (0, 40) and not water.umbrella.is_upturned
}

// Where each drop of a full spin starts, measured from her feet, and how fast it goes.
fn fan_of_spin(climber: Climber) -> List<(Int, Int, Int, Int)> {
  var water = after_drips(18, true)
  water.start_spin()
  for _ in 0..18 { water.spin(climber) }
  feet = climber.body
  water.drops.map(drop => (drop.body.x - feet.x, drop.body.y - feet.y, drop.body.dx, drop.body.dy))
}

test "a spin throws nine drops each way from the umbrella, and the same ones in mid-air" {
  fan = fan_of_spin(under_leak)
  expect fan.all(((x, y, _, dy)) => (x, y) == (0, 54 * px) and dy > 0)
  expect fan.count(((_, _, dx, _)) => dx > 0) == 9 and fan.count(((_, _, dx, _)) => dx < 0) == 9

  dy = each(860, 0, -100, -1100)
  body = Body(each(0, 300 * px, 880 * px - 1), each(px, 2000 * px), dx: each(-320, 320), dy)
  expect fan_of_spin(Climber { body, is_floating: dy == -100 }) == fan
}

test "a drop never slips through the umbrella, however she jumps to meet it" {
  jumps_at = each(0..50)
  var climber = copy under_leak
  var water = Water()
  water.turn_umbrella(climber.body)
  water.drip([Leak { x: 400 * px, y: 400 * px, period: 1 }], 0)
  for now in 0..120 {
    climber.advance(ground, [], Stride { jumps: now == jumps_at })
    water.flow(ground, [], now)
    water.meet_umbrella(climber.body, now)
  }

  expect water.umbrella.held == 1
}

test "none of a spin's drops falls back into the umbrella" {
  var water = after_drips(20, true)
  water.start_spin()
  for now in 0..90 {
    water.spin(under_leak)
    water.flow(ground, [], now)
    water.meet_umbrella(under_leak.body, now)
  }

  expect (water.umbrella.held, water.umbrella.caught) == (2, 20)
}

test "turning the umbrella back spills what it held" {
  var water = after_drips(5, true)
  water.turn_umbrella(under_leak.body)
  expect (water.umbrella.held, water.umbrella.spilled, water.drops.size) == (0, 5, 5)
}

test "a spin isn't restarted or turned over while it lasts" {
  var water = after_drips(30, true)
  water.start_spin()
  for _ in 0..17 {
    water.spin(under_leak)
    water.start_spin()
    water.turn_umbrella(under_leak.body)
  }

  for _ in 0..30 { water.spin(under_leak) }
  expect (water.umbrella.held, water.umbrella.thrown) == (12, 18)
}

test "water on a floor runs to the walls and drains away" {
  var water = after_drips(6, false)
  for now in 0..400 { water.flow(ground, [], now) }
  expect (water.drops.size, water.drained) == (0, 6)
}

// Where her feet are, from one end of a step, in pixels. The ends of a floor are the walls.
data Stance { step: u8, is_at_right_end: Bool, across: Across, below: Below }
type Across = Int where -40 <= it <= 40
type Below = Int where 0 <= it <= 80

test "wherever she holds the umbrella, the water drains away once the leaks stop" (
  number: TowerNumber,
  stance: Stance,
  is_upturned: Bool,
) {
  set_time_limit(5m)
  tower = builder.build(number)
  step = tower.steps[stance.step % tower.steps.size]
  end = if stance.is_at_right_end { step.right } else { step.left }
  holder = Body(end + stance.across * px, step.top - stance.below * px)
  var water = Water()
  if is_upturned { water.turn_umbrella(holder) }
  for now in 0..40 * 60 {
    if now < 5 * 60 { water.drip(tower.leaks, now) }
    water.flow(tower.steps, tower.draughts, now)
    water.meet_umbrella(holder, now)
  }

  expect water.drops.size == 0 and water.drained > 0
}

test "a drop that she spills is hers when it bounces, and wets the floor for her up to the drain" {
  var water = after_drips(1, true)
  expect water.her_wetness.marks.is_empty()
  water.turn_umbrella(Body(400 * px, 200 * px))
  for now in 0..60 {
    water.flow(ground, [], now)
    water.meet_umbrella(under_leak.body, now)
  }

  expect water.drops.map(drop => (drop.bounces, drop.is_hers)) == [(2, true)]
  for now in 60..500 { water.flow(ground, [], now) }
  expect water.drained == 1 and water.her_wetness.marks == water.wetness.marks
}

test "a leak's drop that bounces off the umbrella isn't hers" {
  water = after_drips(4, false)
  expect water.wetness.marks.size > 0 and water.her_wetness.marks.is_empty()
}

// Follows one drop to its drain, and returns the longest that it was in the air. With an
// `eagerness` over 0, an umbrella that can be anywhere at once keeps getting under it, as she never
// could.
fn longest_flight(tower: Tower, body: Body, eagerness: F64, edit rng: Rng) -> Int {
  var water = Water { ..Water(), drops: [Drop { body, goes_right: rng.chance(0.5) }], leaked: 1 }
  var flight = 0, longest = 0
  for now in 0..60 * 60 {
    water.flow(tower.steps, tower.draughts, now)
    drop = copy water.drops.first() else return longest
    flight = if drop.is_running() { 0 } else { flight + 1 }
    longest = max(longest, flight)
    if rng.chance(eagerness) {
      holder = Body(drop.body.x + rng.between(-20, 20) * px, drop.body.y - rim_height)
      water.meet_umbrella(holder, now)
    }
  }

  panic("it never drained")
}

// A place in the draught, beside it, or anywhere over it in the same storey.
fn place_near(tower: Tower, draught: Draught, edit rng: Rng) -> (Int, Int) {
  floor_above = tower.steps.first_where(step => step.is_floor() and step.top > draught.top)
    else panic("it's within a storey")
  highest = if rng.chance(0.5) { draught.top } else { floor_above.top - 1 }
  (
    rng.between(draught.left - 60 * px, draught.right + 60 * px),
    rng.between(draught.bottom, highest),
  )
}

test "no drop that comes near a draught is in the air for over 5 seconds, and each one drains" {
  set_time_limit(5m)
  number = each(2..=builder.tower_count)
  tower = builder.build(number)
  var rng = random.new(number)
  for draught in tower.draughts {
    for eagerness in [0.0, 0.0, 0.02, 0.05, 0.05, 0.1] {
      (x, y) = place_near(tower, draught, edit rng)
      body = Body(x, y, dx: if rng.chance(0.5) { 0 } else { rng.between(-300, 300) })
      expect longest_flight(tower, body, eagerness, edit rng) <= 300
    }
  }
}

test "a drop that an updraught has lifted stops bouncing after 90 ticks in the air, but is caught" {
  (was_lifted, air_ticks, is_upturned) = (each(false, true), each(90, 91), each(false, true))
  drop = Drop { body: Body(400 * px, 54 * px, dy: -100), goes_right: true, was_lifted, air_ticks }
  var water = Water { ..Water(), drops: [drop], leaked: 1 }
  if is_upturned { water.turn_umbrella(under_leak.body) }
  water.meet_umbrella(under_leak.body, 0)
  bounces = if was_lifted and air_ticks == 91 { 0 } else { 1 }
  expect water.drops.map(left => left.bounces) == (if is_upturned { [] } else { [bounces] })
}

test "a drop that lands on a step near a draught drains, and doesn't go round for ever" {
  set_time_limit(5m)
  tower = builder.build(each(2..=builder.tower_count))
  var rng = random.new(0)
  for draught in tower.draughts {
    for step in tower.steps[draught.from..min(draught.from + 4, tower.steps.size)] {
      for x in [step.left, step.right - 1] {
        expect longest_flight(tower, Body(x, step.top), 0.0, edit rng) <= 300
      }
    }
  }
}
