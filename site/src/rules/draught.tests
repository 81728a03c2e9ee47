import ./body { resting }
import ./climber { Climber, Stride }
import ./drop { Drop }
import ./steps { Step, floor_at }

const ground: List<Step> = [floor_at(0)]
const holding_jump = Stride { floats: true }

// It reaches from 400 to 480 across, and from the ground up to 300.
fn patch(kind: Kind, way: Way) -> List<Draught> {
  [Draught { kind, way, left: 400 * px, right: 480 * px, bottom: 0, top: 300 * px, from: 0 }]
}

// The speeds across and up in each of the next ticks.
fn drop_speeds(draughts: [Draught], body: Body, ticks: Int) -> List<(Int, Int)> {
  var drop = Drop { body, goes_right: true }, speeds = List<(Int, Int)>()
  for _ in 0..ticks {
    drop.advance(ground, draughts)
    speeds.push((drop.body.dx, drop.body.dy))
  }

  speeds
}

fn her_speeds(draughts: [Draught], body: Body, stride: Stride, ticks: Int) -> List<(Int, Int)> {
  var climber = Climber { body }, speeds = List<(Int, Int)>()
  for _ in 0..ticks {
    climber.advance(ground, draughts, stride)
    speeds.push((climber.body.dx, climber.body.dy))
  }

  speeds
}

test "an updraught turns a drop and the floating climber, and lifts both at 4 pixels a tick" {
  (air, start) = (patch(:up, each(-1, 1)), Body(440 * px, 100 * px, dy: -100))
  expect drop_speeds(air, start, 11)
    == [-50, 0, 50, 100, 150, 200, 250, 300, 350, 400, 400].map(dy => (0, dy))
  expect her_speeds(air, start, holding_jump, 11)
    == [-10, 40, 90, 140, 190, 240, 290, 340, 390, 400, 400].map(dy => (0, dy))
}

test "what rises faster than an updraught slows half as quickly as in still air" {
  (air, start) = (patch(:up, 1), Body(440 * px, 100 * px, dy: 450))
  expect drop_speeds(air, start, 4) == [(0, 430), (0, 410), (0, 400), (0, 400)]
  expect her_speeds(air, start, holding_jump, 4) == drop_speeds(air, start, 4)
}

test "the top 12 pixels of an updraught blow sideways too" {
  way = each(-1, 1)
  for (y, dx) in [(288 * px - 1, 0), (288 * px, 60 * way), (300 * px - 1, 60 * way)] {
    expect drop_speeds(patch(:up, way), Body(440 * px, y), 1) == [(dx, 50)]
    expect her_speeds(patch(:up, way), Body(440 * px, y), holding_jump, 1) == [(dx, 50)]
  }
}

test "a side draught keeps speeding up a drop, and takes her along at 3 pixels a tick" {
  way = each(-1, 1)
  (air, start) = (patch(:side, way), Body(440 * px, 100 * px))
  expect drop_speeds(air, start, 6) == [1, 2, 3, 4, 5, 6].map(tick => (60 * way * tick, -40 * tick))
  expect her_speeds(air, start, holding_jump, 6)
    == [(60, -40), (120, -80), (180, -100), (240, -100), (300, -100), (300, -100)].map(
      ((dx, dy)) => (dx * way, dy)
    )
}

test "she can steer with a side draught, and creep against it" {
  (air, start) = (patch(:side, 1), Body(401 * px, 100 * px))
  expect her_speeds(air, start, Stride { heading: 1, floats: true }, 14).last() == (620, -100)
  expect her_speeds(air, start, Stride { heading: -1, floats: true }, 3).last() == (-20, -100)
}

test "a draught has them both up to its very edges, and neither beyond" {
  air = patch(each(Kind.up, Kind.side), 1)
  x = each(400 * px - 1, 400 * px, 480 * px - 1, 480 * px)
  y = each(100 * px, 300 * px - 1, 300 * px)
  is_outside = x == 400 * px - 1 or x == 480 * px or y == 300 * px
  expect (drop_speeds(air, Body(x, y), 1) == [(0, -40)]) == is_outside
  expect (her_speeds(air, Body(x, y), holding_jump, 1) == [(0, -40)]) == is_outside
}

test "a draught does nothing to her once she lets go of jump, or to what rests on a step" {
  air = patch(each(Kind.up, Kind.side), 1)
  (aloft, standing) = (Body(440 * px, 295 * px), resting(ground, 0, 440 * px))
  expect her_speeds(air, aloft, Stride {}, 60) == her_speeds([], aloft, Stride {}, 60)
  expect her_speeds(air, standing, holding_jump, 2) == [(0, 0), (0, 0)]
  expect drop_speeds(air, standing, 2) == [(150, 0), (150, 0)]
}
