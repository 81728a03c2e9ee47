// What the water does in the draughts of the towers that the page offers.
import ./builder { build, tower_count }
import ./questions { dry_draughts, leaks_above }
import ./reach { can_hop }
import ./tower { Tower }
import ./water { Water }

test "up to tower 5 a leak's water goes through every draught, and from tower 6 one is dry" {
  set_time_limit(5m)
  number = each(2..=tower_count)
  expect dry_draughts(build(number)).is_empty() == (number <= 5)
}

// Holds a bowl at this place among the storey's leaks, for up to ten seconds.
fn water_caught(tower: Tower, holder: Body) -> Water {
  leaks = tower.leaks.filter(leak => tower.floors_below(leak.y) == tower.floors_below(holder.y))
  var water = Water()
  water.turn_umbrella(holder)
  for now in 0..10 * 60 {
    water.drip(leaks, now)
    water.flow(tower.steps, tower.draughts, now)
    water.meet_umbrella(holder, now)
    if water.umbrella.held == 36 { break }
  }

  water
}

fn can_fill_on(tower: Tower, index: Int) -> Bool {
  leaks_above(tower, index).any(leak => {
    water_caught(tower, resting(tower.steps, index, leak.x)).umbrella.held == 36
  })
}

test "she can fill the umbrella, and hop from there to the take-off for any dry draught" {
  set_time_limit(5m)
  tower = build(each(6..=tower_count))
  for draught in dry_draughts(tower) {
    var step = draught.from
    while not can_fill_on(tower, step) {
      step -= 1
      expect can_hop(tower.steps, tower.draughts, step) and not tower.steps[step].is_floor()
    }
  }
}

test "a spin at or near a take-off sends three drops through the draught, and wets the next step" {
  set_time_limit(5m)
  tower = build(each(2..=tower_count))
  for draught in tower.draughts {
    take_off = nearest_footing(tower.steps[draught.from], tower.steps[draught.from + 1])
    for offset in [-6, -3, 0, 3, 11] {
      body = resting(tower.steps, draught.from, take_off + draught.way * offset * px)
      var through = 0, landed = 0
      for place in 0..18 {
        var drop = thrown_drop(Climber { body }, place), has_entered = false
        while not drop.is_running() {
          has_entered = has_entered or draught.holds(drop.body.x, drop.body.y)
          drop.advance(tower.steps, tower.draughts)
        }

        if has_entered { through += 1 }
        if drop.body.ground == draught.from + 1 { landed += 1 }
      }

      expect through >= 3 and landed >= 1
    }
  }
}
