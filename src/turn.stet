// Which knock goes next: the contacts that share the next instant, and how they rank.
//
// The solver's times can't say. Marbles that touch by the layout's figures may be a rounding apart
// as floats, and then a slow pair with no gap is due just before a fast pair with one. So an
// instant is judged by where the marbles are.
part turn_proofs

import ./forecast { Forecast, are_complete, are_current }
import ./layout { Layout }
import ./motion { Roll, Vector }
import ./schedule { can_wait, may_knock, meeting, none_close_faster, outruns, pair_of }

// Places this close, in millimeters, are the same. It's far more than rounding comes to anywhere on
// the ground, and a tenth of a graze.
const hair = 1e-7

// The same for two closing speeds, in millimeters a second.
const speed_hair = 1e-5

// These two marbles knock next. `time` is their instant's, which may be just before their forecast.
pub data Turn { time: F64, first: Size, second: Size }

// Returns the contact that goes first at the next instant, which is `now` until that has none left.
// All the knocks of an instant get the very same time.
pub fn next_turn(layout: Layout, rolls: [Roll], forecasts: [Forecast], now: F64) -> Turn? {
  proved require are_current(layout, rolls, forecasts)
  proved require every forecast in forecasts { forecast.time >= now }

  claim (result is none) == forecasts.is_empty()
  claim if result is some(next) {
    next.first != next.second and may_knock(layout, rolls, next.first, next.second, next.time)
  }

  claim if result is some(next) {
    next.time >= now and every forecast in forecasts { forecast.time >= next.time }
  }

  claim if result is some(next) { is_fastest(layout, rolls, forecasts, next) }

  earliest = try forecasts.min_by(forecast => forecast.time)
  goes_on = forecasts.any(each => Pair(layout, rolls, each).meets_at(now, each.time))
  time = if goes_on { now } else { earliest.time }

  // Which goes first changes the outcome, so that's settled by the marbles themselves, and never by
  // their order in the layout. It's the pair that closes fastest, as it would be if each had the
  // same small gap to cross, and then the one that's furthest left, and then the lowest.
  var due = forecasts.filter(each => Pair(layout, rolls, each).meets_at(time, each.time))
  prove every each in due { may_knock(layout, rolls, each.first, each.second, time) } by {
    is_due_at(layout, rolls, each, time)
  }

  keep_greatest(edit due, speed_hair, each => Pair(layout, rolls, each).closing_speed(time))
  keep_greatest(edit due, hair, each => -Pair(layout, rolls, each).middle(time).x)
  lowest = try due.min_by(each => Pair(layout, rolls, each).middle(time).y)
  Turn { time, first: lowest.first, second: lowest.second }
}

// Keeps the forecasts whose key is within `slack` of the greatest.
fn keep_greatest(edit forecasts: List<Forecast>, slack: F64, key: fn(Forecast) -> F64) {
  proved require slack >= 0.0

  claim forecasts.is_empty() == (old forecasts).is_empty()
  claim every kept in forecasts {
    any each in old forecasts { identical(each, kept) }
  }

  claim every kept in forecasts {
    every each in old forecasts { not (key(kept) + slack < key(each)) }
  }

  best = forecasts.max_by(each => key(each)) else return
  greatest = key(best)
  prove every each in forecasts { key(each).is_nan() or key(each) <= greatest }
  prove not (greatest + slack < greatest)
  forecasts.retain(each => not (key(each) + slack < greatest))
  prove every kept in forecasts {
    every each in old forecasts { not (key(kept) + slack < key(each)) }
  } by {
    prove not (key(kept) + slack < greatest)
    prove key(each).is_nan() or key(each) <= greatest
  }
}

// Two marbles, which touch when their centers are `reach` apart.
pub data Pair { first: Roll, second: Roll, reach: F64 }

fn Pair.new(layout: Layout, rolls: [Roll], forecast: Forecast) -> Pair {
  reach = layout.marbles[forecast.first].radius + layout.marbles[forecast.second].radius
  Pair { first: rolls[forecast.first], second: rolls[forecast.second], reach }
}

// True if the contact that the solver puts at `contact` belongs to an instant that's no later. Two
// marbles that only brush now, and come back together, have their contact then.
pub fn Pair.meets_at(self, instant: F64, contact: F64) -> Bool {
  claim if result and not (contact <= instant) {
    (@second.position_at(instant) - @first.position_at(instant)).length() <= @reach + 1e-7
  }

  contact <= instant
    or (@touches_at(instant)
      and not @is_parting(instant)
      and @touches_at(0.5 * (instant + contact)))
}

// Marbles that only slide past each other aren't parting, whichever way rounding tips them. Two
// that have just knocked always are, however gently, since the allowance is a share of their speed.
fn Pair.is_parting(self, time: F64) -> Bool {
  @closing_speed(time) <= -1e-9 * @approach(time).length()
}

fn Pair.touches_at(self, time: F64) -> Bool { @line(time).length() <= @reach + hair }

fn Pair.line(self, time: F64) -> Vector { @second.position_at(time) - @first.position_at(time) }

fn Pair.approach(self, time: F64) -> Vector { @first.velocity_at(time) - @second.velocity_at(time) }

pub fn Pair.closing_speed(self, time: F64) -> F64 {
  @approach(time).dot(@line(time).normalize_or_zero())
}

// Returns the point halfway between the two centers.
fn Pair.middle(self, time: F64) -> Vector {
  (@first.position_at(time) + @second.position_at(time)) * 0.5
}
