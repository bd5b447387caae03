// Plays a shot out, going straight from each knock to the next, until it comes to rest or jams.
part jam_proofs

import vectors { vec2 }
import ./forecast {
  Forecast, add_forecasts, are_complete, are_current, nothing_is_sooner, renewing_two_is_enough,
}
import ./layout { Layout, shooter }
import ./motion { Roll, Vector }
import ./run { Knock, Run, has_jam, knocks_between }
import ./schedule { is_due, is_in_turn, none_meet_before }
import ./turn { Turn, next_turn, nothing_is_faster }

// Two marbles part this fast or faster, in millimeters a second, if they have the energy. Without
// it, one that friction presses against another, or one in a tight cluster, would knock infinitely
// often in a finite time.
pub const least_parting_speed = 1.0

// True if each marble begins where the layout puts it, and only the shooter is moving.
pub spec fn is_set_up(layout: Layout, velocity: Vector, rolls: [Roll]) -> Bool {
  rolls.size == layout.marbles.size and every i, roll in rolls {
    identical((roll.start_time, roll.from), (0.0, layout.marbles[i].start))
      and identical(roll.braking, layout.braking())
      and if i == shooter {
        identical((roll.heading, roll.speed), (velocity.normalize_or_zero(), velocity.length()))
      } else {
        roll.speed == 0.0
      }
  }
}

// True if both marbles go on from the knock with the layout's friction.
spec fn keeps_friction(layout: Layout, knock: Knock) -> Bool {
  identical(knock.striker_roll.braking, layout.braking())
    and identical(knock.struck_roll.braking, layout.braking())
}

// `velocity` is the shooter's, as it leaves the hand.
pub fn play(layout: Layout, velocity: Vector) -> Run {
  claim terminates
  claim is_set_up(layout, velocity, result.first_rolls)

  // Each marble's path is unbroken, from the layout through its knocks to its last roll.
  claim every i, knock in result.knocks { knock.follows(result.rolls_before(i)) }

  claim every knock in result.knocks { keeps_friction(layout, knock) }

  // Each knock is the very next contact of any two marbles, and only a jam leaves any unplayed.
  claim every i, knock in result.knocks { is_due(layout, result.rolls_before(i), knock) }
  claim every i, knock in result.knocks {
    none_meet_before(layout, result.rolls_before(i), knock.time)
  }

  // Of the contacts at one instant, the pair that closes fastest goes first.
  claim every i, knock in result.knocks { is_in_turn(layout, result.rolls_before(i), knock) }

  claim result.is_jammed or none_meet_before(layout, result.last_rolls, none)

  var rolls =
    layout.marbles.map(marble => Roll(0.0, marble.start, vec2(0.0, 0.0), layout.braking()))
  rolls[shooter] = Roll(0.0, layout.marbles[shooter].start, velocity, layout.braking())

  var run = Run(rolls), forecasts = List<Forecast>()
  add_forecasts(edit forecasts, layout, run, shooter, shooter)
  while next_turn(layout, run.last_rolls, forecasts, run.now()) is some(next) {
    decreases 100 * rolls.size * rolls.size + 1 - run.knocks.size
    invariant not run.is_jammed
    invariant every forecast in forecasts { forecast.time >= run.now() }
    invariant every roll in run.last_rolls { roll.start_time <= run.now() }
    invariant are_current(layout, run.last_rolls, forecasts)
    invariant are_complete(layout, run.last_rolls, forecasts)
    invariant identical(run.first_rolls, rolls)
    invariant every i, knock in run.knocks { knock.follows(run.rolls_before(i)) }
    invariant every knock in run.knocks { keeps_friction(layout, knock) }
    invariant every i, knock in run.knocks { is_due(layout, run.rolls_before(i), knock) }
    invariant every i, knock in run.knocks { is_in_turn(layout, run.rolls_before(i), knock) }
    invariant every i, knock in run.knocks {
      none_meet_before(layout, run.rolls_before(i), knock.time)
    }

    proof knocks_are_few(run.knocks, rolls.size)
    spec old_rolls = run.last_rolls
    spec old_forecasts = forecasts
    proof nothing_is_sooner(layout, old_rolls, old_forecasts, next.time)
    proof nothing_is_faster(layout, old_rolls, old_forecasts, next)
    run.record(collide(layout, run.last_rolls, next))
    if run.is_jammed { return run }

    forecasts.retain(other => not other.involves(next.first) and not other.involves(next.second))
    add_forecasts(edit forecasts, layout, run, next.first, next.first)
    add_forecasts(edit forecasts, layout, run, next.second, next.first)
    proof renewing_two_is_enough(
      layout, old_rolls, old_forecasts, run.last_rolls, forecasts, next.first, next.second,
    )
  }

  // No forecast is left, so no two marbles will meet again.
  proof nothing_is_sooner(layout, run.last_rolls, forecasts, none)
  run
}

// The marbles push each other apart, and keep their total momentum.
fn collide(layout: Layout, rolls: [Roll], turn: Turn) -> Knock {
  claim identical(result.time, turn.time)
  claim result.involves(turn.first) and result.involves(turn.second)
  claim if turn.first != turn.second { result.follows(rolls) }
  claim keeps_friction(layout, result)

  Turn { time, first, second } = turn
  line = rolls[second].position_at(time) - rolls[first].position_at(time)
  drift = rolls[first].velocity_at(time) + rolls[second].velocity_at(time)
  (striker, struck) = if drift.dot(line) >= 0.0 { (first, second) } else { (second, first) }

  (from, to) = (rolls[striker].position_at(time), rolls[struck].position_at(time))
  normal = (to - from).normalize() else panic("touching marbles have different centers")
  approach = rolls[striker].velocity_at(time) - rolls[struck].velocity_at(time)
  change = approach - rebound(approach, normal, layout.bounce)

  (striker_mass, struck_mass) = (layout.marbles[striker].mass(), layout.marbles[struck].mass())
  share = struck_mass / (striker_mass + struck_mass)
  striker_velocity = rolls[striker].velocity_at(time) - change * share
  struck_velocity = rolls[struck].velocity_at(time) + change * (1.0 - share)
  Knock {
    time,
    striker,
    struck,
    closing_speed: approach.dot(normal),
    striker_roll: Roll(time, from, striker_velocity, layout.braking()),
    struck_roll: Roll(time, to, struck_velocity, layout.braking()),
  }
}

// Returns the striker's velocity after a knock, given `approach` before it, both as seen from the
// struck marble. It's never faster, so a knock adds no energy and friction can stop any rattle.
fn rebound(approach: Vector, normal: Vector, bounce: F64) -> Vector {
  closing_speed = approach.dot(normal)
  wanted = approach - normal * (closing_speed + max(bounce * closing_speed, least_parting_speed))
  wanted * min(approach.length() / wanted.length(), 1.0)
}
