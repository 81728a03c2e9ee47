import ./climber { Climber, Stride }
import ./steps { Lean, floor_at, px }

fn shelf(lean: Lean) -> List<Step> {
  [floor_at(0), Step { left: 80 * px, right: 160 * px, top: 100 * px, lean }]
}

// Where a drop from over the middle of the shelf first touches the floor, in pixels.
fn reaches_floor_at(lean: Lean, goes_right: Bool) -> Int {
  var drop = Drop { body: Body(120 * px, 200 * px), goes_right }
  while drop.body.ground != 0 { drop.advance(shelf(lean), []) }
  drop.body.x / px
}

test "a drop runs downhill and drips just past the end" {
  expect 70 < reaches_floor_at(:left, each(true, false)) < 80
  expect 160 < reaches_floor_at(:right, each(true, false)) < 170
}

test "on a level step each drop goes its own way" {
  expect reaches_floor_at(:level, false) < 80 and reaches_floor_at(:level, true) > 160
}

test "a drop and the climber, let go at the same place, land at the same place" {
  start = Body(each(80 * px - 1, 80 * px, 160 * px - 1, 160 * px), 300 * px)
  var drop = Drop { body: start, goes_right: true }
  var climber = Climber { body: start }
  while not drop.is_running() { drop.advance(shelf(:level), []) }
  while not climber.is_standing() { climber.advance(shelf(:level), [], Stride {}) }
  expect drop.body == climber.body
  expect drop.body.y == (if 80 * px <= start.x < 160 * px { 100 * px } else { 0 })
}
