import ./steps { px }

const low_step = Step { left: 80 * px, right: 160 * px, top: 60 * px }

test "a tower is refused if any one jump is too high, or it has no ground" {
  expect checked([floor_at(0), low_step, floor_at(150 * px)], [], []) is not none
  expect checked([floor_at(0), low_step, floor_at(160 * px)], [], []) is none
  expect checked([floor_at(0), floor_at(100 * px), floor_at(150 * px)], [], []) is none
  expect checked([low_step, floor_at(100 * px)], [], []) is none
  expect checked([], [], []) is none
}

test "a tower is refused if she could fall off its last step" {
  steps = [floor_at(0), low_step]
  expect can_reach_next(steps, [], 0) and checked(steps, [], []) is none
}

test "floors are counted, and other steps aren't" {
  tower =
    checked([floor_at(0), low_step, floor_at(150 * px)], [], []) else panic("it can be climbed")
  expect [0, 149 * px, 150 * px].map(y => tower.floors_below(y)) == [0, 0, 1]
  expect tower.height() == 150 * px
}

test "a jump that's too high passes with an updraught, but not with one that's out of her way" {
  steps = [floor_at(0), floor_at(150 * px)]
  draught = Draught {
    kind: :up,
    way: 1,
    left: 400 * px,
    right: 480 * px,
    bottom: 0,
    top: 140 * px,
    from: 0,
  }

  expect checked(steps, [draught], []) is not none
  expect checked(steps, [Draught { ..draught, left: 460 * px }], []) is none
}
