// A shot is counted in the units that the card prints. A chain of knocks magnifies tiny changes, so
// a shot that was rounded for printing might not be the one that worked.
import vectors { vec2 }
import ./layout { Speed }
import ./motion { Vector }

pub const full_turn = 36_000

// In hundredths of a degree, clockwise from the top of the card.
pub type Aim = Int where 0 <= it < full_turn

pub data Shot { aim: Aim, speed: Speed }

pub fn Shot.degrees(self) -> F64 { F64(@aim) / 100.0 }

pub fn Shot.velocity(self) -> Vector { heading(@degrees()) * F64(@speed) }

pub fn heading(degrees: F64) -> Vector {
  vec2(degrees.to_radians().sin(), degrees.to_radians().cos())
}

test "an aim is a compass bearing" {
  expect Shot { aim: 0, speed: 100 }.velocity() == vec2(0.0, 100.0)
  expect (Shot { aim: 9000, speed: 100 }.velocity() - vec2(100.0, 0.0)).length() < 1e-12
}
