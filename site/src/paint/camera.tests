const phone = Screen { width: 390.0, height: 800.0 }
const laptop = Screen { width: 1280.0, height: 720.0 }

test "a wide window shows both walls, wherever she is" {
  bounds = following(each(0.0, 879.0), 0.0, each(-1, 1), laptop).bounds(laptop)
  expect bounds.left < 0.0 and bounds.right > 880.0 and bounds.bottom < 0.0
}

test "a phone shows the far side of the widest gap that she faces" {
  bounds = following(300.0, 900.0, 1, phone).bounds(phone)
  expect bounds.left < 100.0 and bounds.right > 300.0 + 192.0 + 56.0
}

expect Bounds { left: -0.004, right: 500.004, bottom: 0.0, top: 1.0 }.sides() == (-1, 50_001)
expect Bounds { left: 0.0, right: 1.0, bottom: -100.0, top: 300.0 }.share_down_to(200.0) == 0.25
expect easing(4.0, 0.0) == 0.0
expect drawn_at(Body(1000, 2000, dx: 200, dy: -400), 0.5) == (9.0, 22.0)

test "a touch screen only moves the camera where its buttons would be in the way" {
  keys = Screen { width: 800.0, height: 360.0 }
  touch = Screen { ..keys, is_touch: true }
  expect following(0.0, 0.0, 1, keys).y == 170.0 and following(0.0, 0.0, 1, touch).y < 170.0
  expect following(879.0, 375.0, 1, touch) == following(879.0, 375.0, 1, keys)
  expect following(879.0, 0.0, 1, Screen { ..phone, is_touch: true })
    == following(879.0, 0.0, 1, phone)
}
