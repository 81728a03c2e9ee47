import ./steps { floor_at }

// Two steps over a floor. The gap between them and the rise are in pixels.
fn pair(gap: Int, rise: Int) -> List<Step> {
  [
    floor_at(0),
    Step { left: 0, right: 80 * px, top: 300 * px },
    Step { left: (80 + gap) * px, right: (160 + gap) * px, top: (300 + rise) * px },
  ]
}

test "she can reach a step as high as her jump, and no higher" {
  expect can_hop(pair(0, 96), [], 1)
  expect not can_reach_next(pair(0, 97), [], 1)
}

test "a wide gap takes a float, and a wider one is out of reach" {
  expect can_hop(pair(88, 32), [], 1)
  expect not can_hop(pair(160, 32), [], 1) and can_reach_next(pair(160, 32), [], 1)
  expect not can_reach_next(pair(280, 32), [], 1)
}

test "a jump doesn't count if another step gets in its way" {
  shelf = Step { left: 80 * px, right: 240 * px, top: 360 * px }
  expect can_hop(pair(40, 32), [], 1)
  expect not can_reach_next(pair(40, 32) + [shelf], [], 1)
}

test "a jump to the left reaches as far as one to the right" {
  gap = each(0..32)
  steps = pair(gap * 8, 40)
  mirrored = steps.map(step => {
    Step { left: 880 * px - step.right, right: 880 * px - step.left, top: step.top }
  })

  expect can_hop(steps, [], 1) == can_hop(mirrored, [], 1)
  expect can_reach_next(steps, [], 1) == can_reach_next(mirrored, [], 1)
}
