// A shot is counted in the units that the card prints. A chain of knocks magnifies tiny changes, so
// a shot that was rounded for printing might not be the one that worked.
import vectors { vec2 }
import ./layout { Speed, Spot }
import ./motion { Vector }

pub const full_turn = 36_000

// In hundredths of a degree, clockwise from the top of the card.
pub type Aim = i32 where 0 <= it < full_turn

// `spot` is none for a fixed shooter. It and `aim` are 32 bits, since a search holds millions.
pub data Shot { aim: Aim, speed: Speed, spot: Spot? = none }

// How finely a shot is chosen and printed. Each step is what its figure's last decimal is worth.
pub table Precision | aim_step: Int | aim_decimals: Int | speed_step: Int | speed_decimals: Int {
  fine              | 1             | 2                 | 1               | 3
  tenths            | 10            | 1                 | 100             | 1
}

// True if printing the shot with this precision drops no digit.
pub fn Shot.fits(self, precision: Precision) -> Bool {
  @aim % precision.aim_step == 0 and @speed % precision.speed_step == 0
}

pub fn Shot.nearest(degrees: F64, meters_a_second: F64, spot: Spot?, precision: Precision) -> Shot {
  require 0.0 <= degrees <= 360.0, 0.01 <= meters_a_second <= 10.0

  claim result.fits(precision)

  if precision is :tenths {
    return Shot {
      aim: i32(nearest_tenths(degrees) * precision.aim_step % full_turn),
      speed: max(nearest_tenths(meters_a_second), 1) * precision.speed_step,
      spot,
    }
  }

  aim = (degrees * 100.0).round().to_int() else panic("the aim is in range")
  speed = (meters_a_second * 1000.0).round().to_int() else panic("the speed is in range")
  Shot { aim: i32(aim % full_turn), speed, spot }
}

// A half goes up. It's compared as the float that typing it gives, since multiplying by 10 can
// carry a figure that's just under a half onto it.
fn nearest_tenths(figure: F64) -> Int {
  below = (figure * 10.0).floor().to_int() else panic("the figure is in range")
  if figure >= (F64(below) + 0.5) / 10.0 { below + 1 } else { below }
}

pub fn Shot.degrees(self) -> F64 { F64(@aim) / 100.0 }

pub fn Shot.velocity(self) -> Vector { heading(@degrees()) * F64(@speed) }

pub fn heading(degrees: F64) -> Vector {
  vec2(degrees.to_radians().sin(), degrees.to_radians().cos())
}

test "an aim is a compass bearing" {
  expect Shot { aim: 0, speed: 100 }.velocity() == vec2(0.0, 100.0)
  expect (Shot { aim: 9000, speed: 100 }.velocity() - vec2(100.0, 0.0)).length() < 1e-12
}

test "a shot that's printed and typed in again is the same shot" (shot: Shot) {
  degrees = shot.degrees().to_fixed(2).to_float() else panic("a number")
  speed = (F64(shot.speed) / 1000.0).to_fixed(3).to_float() else panic("a number")
  expect Shot.nearest(degrees, speed, shot.spot, :fine) == shot
}

expect Shot.nearest(359.999, 1.0, none, :fine) == Shot { aim: 0, speed: 1000 }

fn in_tenths(degrees: Str, meters_a_second: Str) -> Shot {
  [aim, speed] =
    [degrees, meters_a_second].filter_map(word => word.to_float()) else panic("two numbers")
  Shot.nearest(aim, speed, none, :tenths)
}

test "every typed figure goes to the nearer tenth, and a half goes up" {
  (digits, carry) = each(("", 0), ("49", 0), ("49999999999", 0), ("5", 1), ("99", 1))
  for tenths in 0..3600 {
    word = "{tenths / 10}.{tenths % 10}{digits}"
    expect in_tenths(word, "1").aim == (tenths + carry) % 3600 * 10
    if 1 <= tenths < 100 { expect in_tenths("0", word).speed == (tenths + carry) * 100 }
  }
}

expect in_tenths("360", "10") == Shot { aim: 0, speed: 10_000 }
expect in_tenths("0.44999999999999996", "0.01") == Shot { aim: 40, speed: 100 }
