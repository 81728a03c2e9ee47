import ./steps { floor_at, px }

const stairs: List<Step> = [
  floor_at(0),
  Step { left: 80 * px, right: 160 * px, top: 60 * px },
  Step { left: 120 * px, right: 200 * px, top: 30 * px },
]

test "a fast fall stops on the highest step in its way" {
  landed = Body(130 * px, 90 * px).moved(stairs, 0, -500 * px)
  expect (landed.y, landed.dy) == (60 * px, 0) and landed.ground == 1
}

test "a step can be passed from below" {
  risen = Body(100 * px, 55 * px).moved(stairs, 0, 10 * px)
  expect risen.y == 65 * px and risen.ground is none
}

test "a step holds up to its very end, and no further" {
  edge = resting(stairs, 1, 500 * px)
  expect edge.x == 160 * px - 1
  expect edge.moved(stairs, 0, -gravity).ground == 1
  expect edge.moved(stairs, 1, -gravity).ground is none
}

test "a wall takes away the speed toward it" {
  stopped = Body(2 * px, 10 * px).moved(stairs, -5 * px, 0)
  expect (stopped.x, stopped.dx) == (0, 0)
}
