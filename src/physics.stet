// Plays a shot out, going straight from each knock to the next, until it comes to rest or jams.
part jam_proofs

import vectors { vec2 }
import ./collision { collide, keeps_friction }
import ./forecast {
  Forecast, add_forecasts, are_complete, are_current, nothing_is_sooner, renewing_two_is_enough,
}
import ./layout { Layout, shooter }
import ./motion { Roll, Vector }
import ./run { Knock, Run, has_jam, knocks_between }
import ./schedule { is_due, is_in_turn, none_meet_before }
import ./turn { next_turn, nothing_is_faster }

// True if each marble begins where the layout puts it, and only the shooter is moving.
pub spec fn is_set_up(layout: Layout, velocity: Vector, rolls: [Roll]) -> Bool {
  rolls.size == layout.marbles.size and every i, roll in rolls {
    identical((roll.start_time, roll.from), (0.0, layout.marbles[i].start))
      and identical(roll.braking, layout.braking())
      and if i == shooter {
        identical((roll.heading, roll.speed), (velocity.normalize_or_zero(), velocity.length()))
      } else {
        roll.speed == 0.0
      }
  }
}

// `velocity` is the shooter's, as it leaves the hand.
pub fn play(layout: Layout, velocity: Vector) -> Run {
  claim terminates
  claim is_set_up(layout, velocity, result.first_rolls)

  // Each marble's path is unbroken, from the layout through its knocks to its last roll.
  claim every i, knock in result.knocks { knock.follows(result.rolls_before(i)) }

  claim every knock in result.knocks { keeps_friction(layout, knock) }

  // Each knock is a contact that the solver found, played on time or a hair early to share an
  // instant, and no other contact is overdue by then.
  claim every i, knock in result.knocks { is_due(layout, result.rolls_before(i), knock) }
  claim every i, knock in result.knocks {
    none_meet_before(layout, result.rolls_before(i), knock.time)
  }

  // Of the contacts at one instant, the pair that closes fastest goes first.
  claim every i, knock in result.knocks { is_in_turn(layout, result.rolls_before(i), knock) }

  // Only a jam leaves a contact unplayed.
  claim result.is_jammed or none_meet_before(layout, result.last_rolls, none)

  var rolls =
    layout.marbles.map(marble => Roll(0.0, marble.start, vec2(0.0, 0.0), layout.braking()))
  rolls[shooter] = Roll(0.0, layout.marbles[shooter].start, velocity, layout.braking())

  var run = Run(rolls), forecasts = List<Forecast>()
  add_forecasts(edit forecasts, layout, run, shooter, shooter)
  while next_turn(layout, run.last_rolls, forecasts, run.now()) is some(next) {
    decreases 100 * rolls.size * rolls.size + 1 - run.knocks.size
    invariant not run.is_jammed
    invariant every forecast in forecasts { forecast.time >= run.now() }
    invariant every roll in run.last_rolls { roll.start_time <= run.now() }
    invariant are_current(layout, run.last_rolls, forecasts)
    invariant are_complete(layout, run.last_rolls, forecasts)
    invariant identical(run.first_rolls, rolls)
    invariant every i, knock in run.knocks { knock.follows(run.rolls_before(i)) }
    invariant every knock in run.knocks { keeps_friction(layout, knock) }
    invariant every i, knock in run.knocks { is_due(layout, run.rolls_before(i), knock) }
    invariant every i, knock in run.knocks { is_in_turn(layout, run.rolls_before(i), knock) }
    invariant every i, knock in run.knocks {
      none_meet_before(layout, run.rolls_before(i), knock.time)
    }

    proof knocks_are_few(run.knocks, rolls.size)
    spec old_rolls = run.last_rolls
    spec old_forecasts = forecasts
    proof nothing_is_sooner(layout, old_rolls, old_forecasts, next.time)
    proof nothing_is_faster(layout, old_rolls, old_forecasts, next)
    run.record(collide(layout, run.last_rolls, next))
    if run.is_jammed { return run }

    forecasts.retain(other => not other.involves(next.first) and not other.involves(next.second))
    add_forecasts(edit forecasts, layout, run, next.first, next.first)
    add_forecasts(edit forecasts, layout, run, next.second, next.first)
    proof renewing_two_is_enough(
      layout, old_rolls, old_forecasts, run.last_rolls, forecasts, next.first, next.second,
    )
  }

  // No forecast is left, so no two marbles will meet again.
  proof nothing_is_sooner(layout, run.last_rolls, forecasts, none)
  run
}
