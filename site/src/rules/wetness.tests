import ./body { resting }
import ./steps { floor_at, px }

const floors: List<Step> = [floor_at(0), floor_at(50 * px)]

test "water shows within two tiles of where it ran, on that step alone, for 14 seconds" {
  var wetness = Wetness()
  wetness.soak(floors, resting(floors, 0, 83 * px), 100)
  expect wetness.marks.keys() == [Spot { left: 80 * px, top: 0 }]

  nearby = [63, 64, 103, 104].map(x => wetness.shows_near(resting(floors, 0, x * px), 100))
  expect nearby == [false, true, true, false]
  expect not wetness.shows_near(resting(floors, 1, 83 * px), 100)
  expect wetness.shows_near(resting(floors, 0, 83 * px), 939)
  expect not wetness.shows_near(resting(floors, 0, 83 * px), 940)
}

test "a drop in the air wets nothing" {
  var wetness = Wetness()
  wetness.soak(floors, Body(83 * px, 20 * px), 0)
  expect wetness.marks.is_empty()
}
