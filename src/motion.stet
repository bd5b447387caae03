// How one marble moves between knocks: in a straight line, losing speed at a steady rate until it
// stops. Lengths are in millimeters and times in seconds, here and in the rest of the program.
part motion_laws

import vectors { Vec2, vec2 }

pub type Vector = Vec2<F64>

// `heading` has length 1, or 0 for a marble at rest. `braking` is the speed lost each second.
pub data Roll { start_time: F64, from: Vector, heading: Vector, speed: F64, braking: F64 }

pub fn Roll.new(start_time: F64, from: Vector, velocity: Vector, braking: F64) -> Roll {
  require braking > 0.0

  Roll {
    start_time,
    from,
    heading: velocity.normalize_or_zero(),
    speed: velocity.length(),
    braking,
  }
}

pub fn Roll.stop_time(self) -> F64 { @start_time + @speed / @braking }

pub fn Roll.length(self) -> F64 { @speed * @speed / (2.0 * @braking) }

pub fn Roll.resting_place(self) -> Vector { @from + @heading * @length() }

pub fn Roll.is_moving_at(self, time: F64) -> Bool { time < @stop_time() }

pub fn Roll.speed_at(self, time: F64) -> F64 {
  if @is_moving_at(time) { @speed - @braking * (time - @start_time) } else { 0.0 }
}

pub fn Roll.distance_at(self, time: F64) -> F64 {
  if not @is_moving_at(time) { return @length() }
  elapsed = time - @start_time
  elapsed * (@speed - 0.5 * @braking * elapsed)
}

// Returns none if the marble stops before it has rolled that far.
pub fn Roll.time_to_cover(self, distance: F64) -> F64? {
  speed_squared = @speed * @speed - 2.0 * @braking * distance
  if speed_squared > 0.0 { @start_time + (@speed - speed_squared.sqrt()) / @braking } else { none }
}

pub fn Roll.position_at(self, time: F64) -> Vector { @from + @heading * @distance_at(time) }

pub fn Roll.velocity_at(self, time: F64) -> Vector { @heading * @speed_at(time) }

pub fn Roll.acceleration_at(self, time: F64) -> Vector {
  if @is_moving_at(time) { @heading * -@braking } else { vec2(0.0, 0.0) }
}

// Returns how far `point` is from the nearest point of the segment between `from` and `to`.
pub fn distance_to_segment(point: Vector, from: Vector, to: Vector) -> F64 {
  along = to - from
  reach = (point - from).dot(along)
  if reach <= 0.0 { return (point - from).length() }
  if reach >= along.length_squared() { return (point - to).length() }
  (point - from).cross(along).abs() / along.length()
}
