// Why the turn that's picked is due, and why no pair at its instant closes faster.
part of turn

// A forecast that shares an instant may be played then, even if the solver puts it a little later.
proof fn is_due_at(layout: Layout, rolls: [Roll], forecast: Forecast, time: F64) {
  require meeting(layout, rolls, forecast.first, forecast.second) == forecast.time
  require forecast.time >= time

  claim if Pair(layout, rolls, forecast).meets_at(time, forecast.time) {
    may_knock(layout, rolls, forecast.first, forecast.second, time)
  }
}

// True if no forecast for the turn's instant closes faster, by more than makes a dead heat.
pub spec fn is_fastest(layout: Layout, rolls: [Roll], forecasts: [Forecast], next: Turn) -> Bool {
  require are_current(layout, rolls, forecasts),
    may_knock(layout, rolls, next.first, next.second, next.time)

  speed = pair_of(layout, rolls, next.first, next.second).closing_speed(next.time)
  every each in forecasts {
    not outruns(Pair(layout, rolls, each), each.time, next.time, speed)
  }
}

// Every contact has its forecast, so a turn that no forecast outruns is outrun by no pair at all.
pub proof fn nothing_is_faster(layout: Layout, rolls: [Roll], forecasts: [Forecast], next: Turn) {
  require are_current(layout, rolls, forecasts), are_complete(layout, rolls, forecasts)
  require may_knock(layout, rolls, next.first, next.second, next.time)
  require is_fastest(layout, rolls, forecasts, next)

  claim none_close_faster(layout, rolls, next.first, next.second, next.time)

  spec speed = pair_of(layout, rolls, next.first, next.second).closing_speed(next.time)
  prove every each in forecasts {
    if rolls[each.first].start_time >= rolls[each.second].start_time {
      can_wait(layout, rolls, each.first, each.second, next.time, speed)
    }
  }
}
