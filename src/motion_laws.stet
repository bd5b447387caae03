// The solver, the audit and the verdict all ask a Roll where its marble is, so they'd agree on a
// wrong formula. These hold the formulas to the laws of steady braking, with rounding included.
part of motion

// A proof about rounding needs limits. These allow any friction that a layout may have, ten times
// its fastest shot, and a roll that starts an hour into the shot and 100 km away.
spec fn Roll.is_in_range(self) -> Bool {
  0.0 <= @start_time <= 3600.0
    and 0.0 <= @speed <= 1e5
    and 49.0 <= @braking <= 9810.0
    and is_within(@from, 1e8)
    and is_within(@heading, 1.001)
}

spec fn is_within(vector: Vector, limit: F64) -> Bool {
  vector.x.abs() <= limit and vector.y.abs() <= limit
}

// In millimeters, or millimeters a second. It's a hundredth of what the audit allows.
const rounding = 1e-5

spec fn agree(a: F64, b: F64) -> Bool { (a - b).abs() <= rounding }

pub proof fn a_roll_sets_off_as_given(time: F64, from: Vector, velocity: Vector, braking: F64) {
  require is_within(velocity, 1e5), braking > 0.0

  spec roll = Roll(time, from, velocity, braking)
  claim identical((roll.start_time, roll.from, roll.braking), (time, from, braking))
  claim if velocity.x == 0.0 and velocity.y == 0.0 { roll.speed == 0.0 }
  claim if velocity.length() >= 1e-6 {
    (roll.heading.length_squared() - 1.0).abs() <= 1e-12
      and agree(roll.heading.x * roll.speed, velocity.x)
      and agree(roll.heading.y * roll.speed, velocity.y)
  }
}

// With the velocity u at its start, a marble has the velocity u + at, and has moved by ut + at²/2.
pub proof fn a_marble_slows_steadily(roll: Roll, time: F64) {
  require roll.is_in_range(), roll.start_time <= time < roll.stop_time()

  spec t = time - roll.start_time
  spec u = roll.heading * roll.speed
  spec a = roll.acceleration_at(time)
  claim agree(a.x, -roll.braking * roll.heading.x) and agree(a.y, -roll.braking * roll.heading.y)
  claim agree(roll.velocity_at(time).x, u.x + a.x * t)
  claim agree(roll.velocity_at(time).y, u.y + a.y * t)
  claim agree(roll.position_at(time).x, roll.from.x + u.x * t + a.x * t * t / 2.0)
  claim agree(roll.position_at(time).y, roll.from.y + u.y * t + a.y * t * t / 2.0)

  a_roll_is_brief(roll, time)
}

// It stops when friction has taken all its speed, having gone at half that speed on average.
pub proof fn a_marble_stops_when_its_speed_is_spent(roll: Roll) {
  require roll.is_in_range()

  spec t = roll.stop_time() - roll.start_time
  spec average = roll.heading * (roll.speed / 2.0)
  claim agree(roll.braking * t, roll.speed)
  claim agree(roll.resting_place().x, roll.from.x + average.x * t)
  claim agree(roll.resting_place().y, roll.from.y + average.y * t)
}

// So the place that the verdict judges is the one that the solver and the audit see.
pub proof fn a_stopped_marble_stays_put(roll: Roll, time: F64) {
  require roll.is_in_range(), time >= roll.stop_time()

  claim identical(roll.position_at(time), roll.resting_place())
  claim roll.velocity_at(time) == vec2(0.0, 0.0) and roll.acceleration_at(time) == vec2(0.0, 0.0)
}

// Whatever the formulas are, friction never drives a marble on or backward, and it never jumps
// ahead of where it will stop. The solver's quick tests rely on that.
pub proof fn a_marble_never_turns_back_or_overshoots(roll: Roll, time: F64) {
  require roll.is_in_range(), roll.start_time <= time

  claim -rounding <= roll.speed_at(time) <= roll.speed
  claim -rounding <= roll.distance_at(time) <= roll.length() + rounding

  if time < roll.stop_time() {
    a_roll_is_brief(roll, time)
    spec left = roll.speed_at(time)
    prove -1e-8 <= left <= 1e5
    prove (roll.length() - roll.distance_at(time) - left * left / (2.0 * roll.braking)).abs()
      <= 5e-6
    prove left * left / (2.0 * roll.braking) >= 0.0
  }
}

proof fn a_roll_is_brief(roll: Roll, time: F64) {
  require roll.is_in_range(), roll.start_time <= time < roll.stop_time()

  claim time <= 5700.0 and 0.0 <= time - roll.start_time <= 2100.0
  claim 0.0 <= roll.braking * (time - roll.start_time) <= 100_001.0
}
