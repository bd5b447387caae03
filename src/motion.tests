import random

test "a marble slows steadily, stops, and stays there" {
  roll = Roll(1.0, vec2(10.0, 20.0), vec2(0.0, 1000.0), 500.0)
  expect roll.stop_time() == 3.0
  expect roll.position_at(2.0) == vec2(10.0, 770.0)
  expect roll.velocity_at(2.0) == vec2(0.0, 500.0)
  for time in [3.0, 100.0] {
    expect roll.position_at(time) == vec2(10.0, 1020.0)
    expect roll.speed_at(time) == 0.0
  }
}

test "a marble at rest doesn't move" {
  roll = Roll(0.0, vec2(10.0, 20.0), vec2(0.0, 0.0), 500.0)
  expect not roll.is_moving_at(0.0)
  expect roll.resting_place() == vec2(10.0, 20.0)
}

test "the distance to a segment is measured to its side or to an end" {
  from = vec2(0.0, 0.0)
  to = vec2(10.0, 0.0)
  expect distance_to_segment(vec2(5.0, 2.0), from, to) == 2.0
  expect distance_to_segment(vec2(-3.0, 4.0), from, to) == 5.0
  expect distance_to_segment(vec2(13.0, -4.0), from, to) == 5.0
  expect distance_to_segment(vec2(3.0, 4.0), from, from) == 5.0
}

// The solver and the audit both use this distance, so neither would notice if it were too large.
test "the distance to a segment is that of the nearest of many points along it" (seed: u32) {
  var rng = random.new(seed)
  point = vec2(rng.normal(), rng.normal()) * 10.0
  from = vec2(rng.normal(), rng.normal()) * 10.0
  along = vec2(rng.normal(), rng.normal()) * [0.0, 1e-9, 1.0, 30.0][rng.below(4)]
  var nearest = F64.infinity()
  for step in 0..=1000 {
    nearest = min(nearest, (from + along * (F64(step) / 1000.0) - point).length())
  }

  distance = distance_to_segment(point, from, from + along)
  expect nearest - along.length() / 2000.0 - 1e-9 <= distance <= nearest + 1e-9
}
