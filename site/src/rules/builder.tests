import ./body { resting }
import ./climber { Climber, Stride }
import ./reach { nearest_footing, steer }

test "every tower that the page offers can be built, and only goes up" {
  set_time_limit(5m)
  for number in 1..=tower_count {
    steps = build(number).steps
    expect steps.size == 46 and steps.count(step => step.is_floor()) == 6
    for index in 1..steps.size { expect steps[index].top > steps[index - 1].top }
  }
}

test "a number always gives the same tower, and the next number gives another" {
  expect build(7).steps == build(7).steps and build(7).leaks == build(7).leaks
  expect build(7).draughts == build(7).draughts
  expect build(7).steps != build(8).steps
}

// The pilot is put down at each take-off, but here she has to get there from wherever she landed.
test "every tower can be climbed in one go" {
  set_time_limit(5m)
  for number in 1..=tower_count {
    tower = build(number)
    steps = tower.steps
    var climber = Climber { body: resting(steps, 0, tower_width / 2) }
    for from in 0..steps.size - 1 {
      walk_and_jump(edit climber, tower, from)
      expect (number, climber.body.ground) == (number, some(from + 1))
    }
  }
}

fn walk_and_jump(edit climber: Climber, tower: Tower, from: Int) {
  (steps, draughts) = (tower.steps, tower.draughts)
  take_off = nearest_footing(steps[from], steps[from + 1])
  while climber.body.dx != 0 or (climber.body.x - take_off).abs() > 3 * px {
    climber.advance(steps, draughts, Stride { heading: steer(climber, take_off) })
  }

  aim = nearest_footing(steps[from + 1], steps[from])
  floats = not can_hop(steps, draughts, from)
  climber.advance(steps, draughts, Stride { jumps: true })
  while not climber.is_standing() {
    climber.advance(steps, draughts, Stride { heading: steer(climber, aim), floats })
  }
}
