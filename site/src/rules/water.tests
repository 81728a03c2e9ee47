import ./body { resting }
import ./steps { floor_at }
import ./umbrella { capacity }

const ground: List<Step> = [floor_at(0)]
const leaks: List<Leak> = [Leak { x: 400 * px, y: 200 * px, period: 10 }]
const under_leak = Climber { body: resting(ground, 0, 400 * px) }

// The leak lets go of `count` drops over her, and then they have time to fall.
fn after_drips(count: Int, is_upturned: Bool) -> Water {
  var water = Water()
  if is_upturned { water.turn_umbrella(under_leak.body) }
  for now in 0..count * 10 + 60 {
    if now < count * 10 { water.drip(leaks, now) }
    water.flow(ground, now)
    water.meet_umbrella(under_leak.body, now)
  }

  water
}

fn spin_out(edit water: Water) {
  water.start_spin()
  for _ in 0..30 { water.spin(under_leak) }
}

test "an upright umbrella sheds drops to both sides, and catches none" {
  water = after_drips(4, false)
  expect water.umbrella.held == 0
  expect water.drops.count(drop => drop.body.x < 374 * px) == 2
  expect water.drops.count(drop => drop.body.x > 426 * px) == 2
}

test "a spin throws exactly the drops that were caught" {
  count = each(0, 1, 7, 18)
  var water = after_drips(count, true)
  expect (water.umbrella.held, water.drops.size) == (count, 0)
  spin_out(edit water)
  expect (water.umbrella.held, water.drops.size) == (0, count)
}

test "a full umbrella overflows, is good for two spins, and then rights itself" {
  var water = after_drips(40, true)
  expect (water.umbrella.held, water.drops.size) == (capacity, 4)
  spin_out(edit water)
  expect (water.umbrella.held, water.drops.size) == (18, 22) and water.umbrella.is_upturned
  spin_out(edit water)
  expect (water.umbrella.held, water.drops.size) == (0, 40) and not water.umbrella.is_upturned
}

test "none of a spin's drops falls back into the umbrella" {
  var water = after_drips(20, true)
  water.start_spin()
  for now in 0..90 {
    water.spin(under_leak)
    water.flow(ground, now)
    water.meet_umbrella(under_leak.body, now)
  }

  expect (water.umbrella.held, water.umbrella.caught) == (2, 20)
}

test "turning the umbrella back spills what it held" {
  var water = after_drips(5, true)
  water.turn_umbrella(under_leak.body)
  expect (water.umbrella.held, water.umbrella.spilled, water.drops.size) == (0, 5, 5)
}

test "a spin isn't restarted or turned over while it lasts" {
  var water = after_drips(30, true)
  water.start_spin()
  for _ in 0..17 {
    water.spin(under_leak)
    water.start_spin()
    water.turn_umbrella(under_leak.body)
  }

  for _ in 0..30 { water.spin(under_leak) }
  expect (water.umbrella.held, water.umbrella.thrown) == (12, 18)
}

test "water on a floor runs to the walls and drains away" {
  var water = after_drips(6, false)
  for now in 0..400 { water.flow(ground, now) }
  expect (water.drops.size, water.drained) == (0, 6)
}
