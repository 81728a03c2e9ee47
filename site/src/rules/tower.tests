import ./steps { px }

const low_step = Step { left: 80 * px, right: 160 * px, top: 60 * px }

test "a tower is refused if any one jump is too high, or it has no ground" {
  expect checked([floor_at(0), low_step, floor_at(150 * px)], []) is not none
  expect checked([floor_at(0), low_step, floor_at(160 * px)], []) is none
  expect checked([floor_at(0), floor_at(100 * px), floor_at(150 * px)], []) is none
  expect checked([low_step, floor_at(100 * px)], []) is none
  expect checked([], []) is none
}

test "a tower is refused if she could fall off its last step" {
  steps = [floor_at(0), low_step]
  expect can_reach_next(steps, 0) and checked(steps, []) is none
}

test "floors are counted, and other steps aren't" {
  tower = checked([floor_at(0), low_step, floor_at(150 * px)], []) else panic("it can be climbed")
  expect [0, 149 * px, 150 * px].map(y => tower.floors_below(y)) == [0, 0, 1]
  expect tower.height() == 150 * px
}
