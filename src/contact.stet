// When two rolling marbles first touch.
//
// While neither stops, the square of the distance between them is a quartic in time. Its turning
// points cut time into pieces in which the marbles only close or only part, so comparing the ends
// of each piece finds every contact, however brief. Nothing here takes a time step.
import ./motion { Roll, Vector, distance_to_segment }

// A graze that's shallower than this, in millimeters, isn't a contact. Otherwise rounding would
// decide whether a marble that rolls past another, just touching, hits it.
const graze = 1e-6

// Returns the first time from `now` on at which the centers are `reach` apart and closing.
pub fn first_contact(first: Roll, second: Roll, reach: F64, now: F64) -> F64? {
  claim if result is some(time) { time >= now }

  if is_out_of_the_way(first, second, reach, now) { return none }
  if is_out_of_the_way(second, first, reach, now) { return none }

  var from = now
  for to in [
    min(first.stop_time(), second.stop_time()),
    max(first.stop_time(), second.stop_time()),
  ] {
    if not (to > from) { continue }
    offset = Offset(first, second, from)
    if offset.may_close_to(reach, to) and offset.contact_within(reach, from, to, 3) is some(time) {
      return time
    }

    from = to
  }

  none
}

// A quick test that settles most pairs: `roll` can't get to the line that `other` has yet to cover.
fn is_out_of_the_way(roll: Roll, other: Roll, reach: F64, now: F64) -> Bool {
  gap = distance_to_segment(roll.position_at(now), other.position_at(now), other.resting_place())
  gap > reach + roll.length() - roll.distance_at(now)
}

// Where one marble is as seen from another, from `start_time` until either stops.
type Offset { start_time: F64, position: Vector, velocity: Vector, acceleration: Vector }

fn Offset.new(first: Roll, second: Roll, time: F64) -> Offset {
  Offset {
    start_time: time,
    position: second.position_at(time) - first.position_at(time),
    velocity: second.velocity_at(time) - first.velocity_at(time),
    acceleration: second.acceleration_at(time) - first.acceleration_at(time),
  }
}

// A quick test that settles most pairs in a crowd that's scattering. The marbles are at least as
// far apart as they are along the line that first joined them, and that distance is only a
// quadratic.
fn Offset.may_close_to(self, reach: F64, until: F64) -> Bool {
  gap = @position.length()
  (speed, acceleration) = (@velocity.dot(@position) / gap, @acceleration.dot(@position) / gap)
  var elapsed = until - @start_time
  if acceleration > 0.0 { elapsed = (-speed / acceleration).clamp(0.0, elapsed) }
  gap + (speed + 0.5 * acceleration * elapsed) * elapsed < reach - graze
}

// Returns the squared distance for order 0, and its derivatives for orders 1 to 3. Working from the
// vectors keeps digits that the quartic's coefficients would lose when marbles start far apart.
fn Offset.derivative(self, order: Int, time: F64) -> F64 {
  elapsed = time - @start_time
  position = @position + (@velocity + @acceleration * (0.5 * elapsed)) * elapsed
  velocity = @velocity + @acceleration * elapsed
  match order {
    0 => position.dot(position)
    1 => 2.0 * position.dot(velocity)
    2 => 2.0 * (velocity.dot(velocity) + position.dot(@acceleration))
    else => 6.0 * velocity.dot(@acceleration)
  }
}

// True if the marbles overlap by more than a graze at `to`, and by more than they did at `from`.
spec fn Offset.sinks_in(self, reach: F64, from: F64, to: F64) -> Bool {
  @derivative(0, to) < (reach - graze) * (reach - graze)
    and @derivative(0, to) < @derivative(0, from)
}

// Searches a span in which the derivative of this order changes sign at most once. On either side
// of that change, the same is true of the derivative one order lower.
fn Offset.contact_within(self, reach: F64, from: F64, to: F64, order: Int) -> F64? {
  require from <= to, 0 <= order <= 3

  claim if result is some(time) { from <= time <= to }

  // The search never steps into an overlap, whether it stops at a contact or goes to the end.
  claim if 5.0 <= reach <= 60.0 { not @sinks_in(reach, from, result else to) }

  if order == 0 { return @contact_while_monotonic(reach, from, to) }
  if (@derivative(order, from) < 0.0) == (@derivative(order, to) < 0.0) {
    return @contact_within(reach, from, to, order - 1)
  }

  turn = @crossing(order, 0.0, from, to)
  @contact_within(reach, from, turn, order - 1) else @contact_within(reach, turn, to, order - 1)
}

fn Offset.contact_while_monotonic(self, reach: F64, from: F64, to: F64) -> F64? {
  claim if 5.0 <= reach <= 60.0 { not @sinks_in(reach, from, result else to) }

  prove if 5.0 <= reach <= 60.0 { (reach - graze) * (reach - graze) <= reach * reach }
  at_start = @derivative(0, from)
  at_end = @derivative(0, to)
  if at_end >= at_start or at_end >= (reach - graze) * (reach - graze) { return none }
  if at_start <= reach * reach { from } else { @crossing(0, reach * reach, from, to) }
}

// Returns the last float before a derivative crosses `level`, which it does once in the span.
fn Offset.crossing(self, order: Int, level: F64, from: F64, to: F64) -> F64 {
  require from <= to

  claim from <= result <= to
  claim (@derivative(order, result) < level) == (@derivative(order, from) < level)

  starts_below = @derivative(order, from) < level
  var low = from, high = to
  loop {
    decreases Int(high.ordered_bits()) - Int(low.ordered_bits())
    invariant from <= low <= high <= to

    middle = 0.5 * (low + high)
    if not (low < middle < high) { return low }
    if (@derivative(order, middle) < level) == starts_below { low = middle } else { high = middle }
  }
}
