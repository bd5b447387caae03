test "a marble slows steadily, stops, and stays there" {
  roll = Roll(1.0, vec2(10.0, 20.0), vec2(0.0, 1000.0), 500.0)
  expect roll.stop_time() == 3.0
  expect roll.position_at(2.0) == vec2(10.0, 770.0)
  expect roll.velocity_at(2.0) == vec2(0.0, 500.0)
  for time in [3.0, 100.0] {
    expect roll.position_at(time) == vec2(10.0, 1020.0)
    expect roll.speed_at(time) == 0.0
  }
}

test "a marble at rest doesn't move" {
  roll = Roll(0.0, vec2(10.0, 20.0), vec2(0.0, 0.0), 500.0)
  expect not roll.is_moving_at(0.0)
  expect roll.resting_place() == vec2(10.0, 20.0)
}

test "the distance to a segment is measured to its side or to an end" {
  from = vec2(0.0, 0.0)
  to = vec2(10.0, 0.0)
  expect distance_to_segment(vec2(5.0, 2.0), from, to) == 2.0
  expect distance_to_segment(vec2(-3.0, 4.0), from, to) == 5.0
  expect distance_to_segment(vec2(13.0, -4.0), from, to) == 5.0
  expect distance_to_segment(vec2(3.0, 4.0), from, from) == 5.0
}
