// How many draughts each tower has, and where they are.
import ./body { Body }
import ./builder { build, tower_count }
import ./climber { Climber, Stride }
import ./tower { Tower }

fn kinds_in(tower: Tower) -> List<Kind> { tower.draughts.map(draught => draught.kind) }

expect [1, 2, 3, 4, 5, 6, 11, 12, 999].map(number => build(number).draughts.size)
  == [0, 1, 1, 2, 2, 3, 5, 6, 6]

expect kinds_in(build(2)) == [:up] and kinds_in(build(3)) == [:side]

test "every tower has its share of draughts, each within a storey, and none where the last had" {
  set_time_limit(5m)
  var last_jumps = List<Int>()
  for number in 1..=tower_count {
    tower = build(number)
    expect tower.draughts.size == min(number / 2, 6)
    expect number < 4 or (kinds_in(tower).has(:up) and kinds_in(tower).has(:side))

    storeys = tower.draughts.map(draught => tower.floors_below(draught.bottom))
    expect storeys == tower.draughts.map(draught => tower.floors_below(draught.top))
    expect storeys.all(storey => 1 <= storey <= 4 and storeys.count(other => other == storey) <= 2)

    jumps = tower.draughts.map(draught => draught.from)
    expect Set.of(jumps).size == jumps.size and not jumps.any(from => last_jumps.has(from))
    last_jumps = jumps
  }
}

// Everywhere that she gets to in still air, measured from the edge. She leaves it at a run, jumps
// then or as late as she may, and floats.
fn longest_leaps() -> List<(Int, Int)> {
  var places = List<(Int, Int)>()
  for late in 0..8 {
    var climber = Climber { body: Body(0, 0, dx: 320), foothold_ticks: 8 }
    for tick in 0..200 {
      climber.advance([], [], Stride { heading: 1, jumps: tick == late, floats: true })

      // She moves across before she moves down, so she gets a tick further at each height.
      places.push((climber.body.x + 320, climber.body.y))
    }
  }

  places
}

test "without its draught, no run from any step below gets her to any step beyond it" {
  set_time_limit(5m)
  leaps = longest_leaps()
  highest = leaps.map(((_, up)) => up).max() else panic("she jumps")
  expect highest == 9680
  for number in 2..=tower_count {
    tower = build(number)
    for draught in tower.draughts {
      for here in tower.steps[..draught.from + 1] {
        for there in tower.steps[draught.from + 1..].filter(
          step => step.top <= here.top + highest
        ) {
          gap = max(there.left - here.right, here.left - there.right)
          expect not leaps.any(((across, up)) => across >= gap and up >= there.top - here.top)
        }
      }
    }
  }
}
