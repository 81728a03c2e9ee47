import ./body { resting }
import ./steps { floor_at, px }

const ledge: List<Step> = [floor_at(0), Step { left: 0, right: 80 * px, top: 400 * px }]

fn standing_on(index: Int, x: Int) -> Climber { Climber { body: resting(ledge, index, x) } }

fn hold(edit climber: Climber, stride: Stride, ticks: Int) {
  for _ in 0..ticks { climber.advance(ledge, [], stride) }
}

test "a jump rises 96.8 pixels, and comes down where it began" {
  var climber = standing_on(0, 400 * px)
  hold(edit climber, Stride { jumps: true }, 1)
  hold(edit climber, Stride {}, 21)

  // This is the sum of 860, 820 and so on, down to 20.
  expect climber.body.y == 9680
  hold(edit climber, Stride {}, 22)
  expect climber.is_standing() and (climber.body.x, climber.body.y) == (400 * px, 0)
}

test "pressing jump again in the air takes her no higher" {
  var climber = standing_on(0, 400 * px)
  for _ in 0..200 {
    climber.advance(ledge, [], Stride { jumps: true })
    expect climber.body.y <= 9680
  }
}

test "floating slows a fall to a pixel a tick" {
  var climber = Climber { body: Body(400 * px, 900 * px) }
  hold(edit climber, Stride {}, 40)
  expect climber.body.dy == -11 * px
  hold(edit climber, Stride { floats: true }, 10)
  expect climber.is_floating and climber.body.dy == -px
}

test "a jump counts for a moment after she has run off an edge" {
  late = each(0..12)
  var climber = standing_on(1, 70 * px)
  while climber.is_standing() { climber.advance(ledge, [], Stride { heading: 1 }) }
  hold(edit climber, Stride {}, late)
  hold(edit climber, Stride { jumps: true }, 1)
  expect (climber.body.dy > 0) == (late < 6)
}

test "a jump that's pressed just before she lands isn't lost" {
  var climber = Climber { body: Body(400 * px, 10 * px, dy: -300) }
  hold(edit climber, Stride { jumps: true }, 1)
  hold(edit climber, Stride {}, 4)
  expect climber.body.dy > 0
}
