// A second opinion on a run, which uses none of the code that finds contacts. It follows the
// marbles through the whole run, and not just at sampled moments.
import vectors { vec2 }
import ./layout { Layout, shooter }
import ./motion { Roll, distance_to_segment }
import ./run { Knock, Run }

// In millimeters.
const tolerance = 0.001

// In millimeters a second.
const speed_tolerance = 0.1

// True if the run leads from the layout to its last rolls, no marbles ever overlap, and each knock
// sends apart two that touch and weren't yet parting. So a knock that's left out fails as an
// overlap or a jump, and one that's repeated as parting.
pub fn is_sound(layout: Layout, run: Run) -> Bool {
  if not starts_as_laid_out(layout, run.first_rolls) { return false }

  var rolls = copy run.first_rolls
  for knock in run.knocks {
    if not is_real(layout, rolls, knock) { return false }
    if not stays_clear(layout, rolls, knock.striker, knock.time) { return false }
    if not stays_clear(layout, rolls, knock.struck, knock.time) { return false }
    rolls[knock.striker] = knock.striker_roll
    rolls[knock.struck] = knock.struck_roll
  }

  var end = run.now()
  for roll in rolls { end = max(end, roll.stop_time()) }
  for marble in 0..rolls.size {
    if not stays_clear(layout, rolls, marble, end) { return false }
  }

  rolls == run.last_rolls
}

fn starts_as_laid_out(layout: Layout, rolls: [Roll]) -> Bool {
  rolls.map(roll => roll.from) == layout.marbles.map(marble => marble.start)
    and rolls.all(roll => roll.start_time == 0.0)
    and rolls[shooter + 1..].all(roll => roll.speed == 0.0)
}

fn is_real(layout: Layout, rolls: [Roll], knock: Knock) -> Bool {
  (striker, struck, time) = (rolls[knock.striker], rolls[knock.struck], knock.time)
  gap = (struck.position_at(time) - striker.position_at(time)).length()
  reach = layout.marbles[knock.striker].radius + layout.marbles[knock.struck].radius
  (gap - reach).abs() <= tolerance
    and (striker.is_moving_at(time) or struck.is_moving_at(time))
    and not are_parting(striker, struck, time)
    and (knock.closing_speed - closing_speed(striker, struck, time)).abs() <= speed_tolerance
    and are_parting(knock.striker_roll, knock.struck_roll, time)
    and carries_on(striker, knock.striker_roll, time)
    and carries_on(struck, knock.struck_roll, time)
}

// True if they part by more than the tolerance, or by a tenth of their speed relative to each
// other.
fn are_parting(first: Roll, second: Roll, time: F64) -> Bool {
  relative_speed = (first.velocity_at(time) - second.velocity_at(time)).length()
  closing_speed(first, second, time) < -min(speed_tolerance, 0.1 * relative_speed)
}

fn closing_speed(first: Roll, second: Roll, time: F64) -> F64 {
  line = second.position_at(time) - first.position_at(time)
  (first.velocity_at(time) - second.velocity_at(time)).dot(line) / line.length()
}

fn carries_on(before: Roll, after: Roll, time: F64) -> Bool {
  after.start_time == time and (after.from - before.position_at(time)).length() <= tolerance
}

// Checks one marble's roll against each other's, for as long as both have lasted.
fn stays_clear(layout: Layout, rolls: [Roll], marble: Size, until: F64) -> Bool {
  for other, roll in rolls {
    if other == marble { continue }
    reach = layout.marbles[marble].radius + layout.marbles[other].radius
    since = max(rolls[marble].start_time, roll.start_time)
    if not stay_apart(rolls[marble], roll, reach - tolerance, since, until) { return false }
  }

  true
}

// Seen from one marble, the other's path strays from a straight line by at most `bulge`. Halving
// the span quarters that, until the straight line settles the question.
fn stay_apart(first: Roll, second: Roll, gap: F64, from: F64, to: F64) -> Bool {
  nearest = distance_to_segment(
    vec2(0.0, 0.0),
    second.position_at(from) - first.position_at(from),
    second.position_at(to) - first.position_at(to),
  )
  braking = first.acceleration_at(from).length() + second.acceleration_at(from).length()
  bulge = braking * (to - from) * (to - from) / 8.0
  if nearest - bulge >= gap { return true }
  if not (bulge > tolerance / 2.0) { return false }

  middle = 0.5 * (from + to)
  stay_apart(first, second, gap, from, middle) and stay_apart(first, second, gap, middle, to)
}
