// A shot is counted in the units that the card prints. A chain of knocks magnifies tiny changes, so
// a shot that was rounded for printing might not be the one that worked.
import vectors { vec2 }
import ./layout { Speed, Spot }
import ./motion { Vector }

pub const full_turn = 36_000

// In hundredths of a degree, clockwise from the top of the card.
pub type Aim = i32 where 0 <= it < full_turn

// `spot` is none for a fixed shooter. It and `aim` are 32 bits, since a search holds millions.
pub data Shot { aim: Aim, speed: Speed, spot: Spot? = none }

pub fn Shot.nearest(degrees: F64, meters_a_second: F64, spot: Spot? = none) -> Shot {
  require 0.0 <= degrees <= 360.0, 0.01 <= meters_a_second <= 10.0

  aim = (degrees * 100.0).round().to_int() else panic("the aim is in range")
  speed = (meters_a_second * 1000.0).round().to_int() else panic("the speed is in range")
  Shot { aim: i32(aim % full_turn), speed, spot }
}

pub fn Shot.degrees(self) -> F64 { F64(@aim) / 100.0 }

pub fn Shot.velocity(self) -> Vector { heading(@degrees()) * F64(@speed) }

pub fn heading(degrees: F64) -> Vector {
  vec2(degrees.to_radians().sin(), degrees.to_radians().cos())
}

test "an aim is a compass bearing" {
  expect Shot { aim: 0, speed: 100 }.velocity() == vec2(0.0, 100.0)
  expect (Shot { aim: 9000, speed: 100 }.velocity() - vec2(100.0, 0.0)).length() < 1e-12
}

test "a shot that's printed and typed in again is the same shot" (shot: Shot) {
  degrees = shot.degrees().to_fixed(2).to_float() else panic("a number")
  speed = (F64(shot.speed) / 1000.0).to_fixed(3).to_float() else panic("a number")
  expect Shot.nearest(degrees, speed, shot.spot) == shot
}

expect Shot.nearest(359.999, 1.0) == Shot { aim: 0, speed: 1000 }
