test "every tower that the page offers can be built, and only goes up" {
  set_time_limit(5m)
  for number in 1..=tower_count {
    steps = build(number).steps
    expect steps.size == 46 and steps.count(step => step.is_floor()) == 6
    for index in 1..steps.size { expect steps[index].top > steps[index - 1].top }
  }
}

test "a number always gives the same tower, and the next number gives another" {
  expect build(7).steps == build(7).steps and build(7).leaks == build(7).leaks
  expect build(7).steps != build(8).steps
}
