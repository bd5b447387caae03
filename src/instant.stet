// Which contacts share an instant, and how a pair ranks among them.
//
// The solver's times can't say. Marbles that touch by the layout's figures may be a rounding apart
// as floats, and then a slow pair with no gap is due just before a fast pair with one. So an
// instant is judged by where the marbles are.
import ./motion { Roll, Vector }

// Places this close, in millimeters, are the same. It's far more than rounding comes to anywhere on
// the ground, and a tenth of a graze.
pub const hair = 1e-7

// The same for two closing speeds, in millimeters a second.
pub const speed_hair = 1e-5

// Two marbles, which touch when their centers are `reach` apart.
pub data Pair { first: Roll, second: Roll, reach: F64 }

// True if the contact that the solver puts at `contact` belongs to an instant that's no later. Two
// marbles that only brush now, and come back together, have their contact then.
pub fn Pair.meets_at(self, instant: F64, contact: F64) -> Bool {
  claim if result and not (contact <= instant) {
    (@second.position_at(instant) - @first.position_at(instant)).length() <= @reach + 1e-7
  }

  contact <= instant
    or (@touches_at(instant)
      and not @is_parting(instant)
      and @touches_at(0.5 * (instant + contact)))
}

// Marbles that only slide past each other aren't parting, whichever way rounding tips them. Two
// that have just knocked always are, however gently, since the allowance is a share of their speed.
fn Pair.is_parting(self, time: F64) -> Bool {
  @closing_speed(time) <= -1e-9 * @approach(time).length()
}

fn Pair.touches_at(self, time: F64) -> Bool { @line(time).length() <= @reach + hair }

fn Pair.line(self, time: F64) -> Vector { @second.position_at(time) - @first.position_at(time) }

fn Pair.approach(self, time: F64) -> Vector { @first.velocity_at(time) - @second.velocity_at(time) }

pub fn Pair.closing_speed(self, time: F64) -> F64 {
  @approach(time).dot(@line(time).normalize_or_zero())
}

// Returns the point halfway between the two centers.
pub fn Pair.middle(self, time: F64) -> Vector {
  (@first.position_at(time) + @second.position_at(time)) * 0.5
}
