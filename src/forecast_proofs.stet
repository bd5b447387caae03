// Why the list of forecasts is always just what the solver would say if it were asked afresh.
part of physics

// True if no forecast was made for a roll that has since been knocked.
spec fn are_current(layout: Layout, rolls: [Roll], forecasts: [Forecast]) -> Bool {
  every forecast in forecasts {
    forecast.first != forecast.second
      and meeting(layout, rolls, forecast.first, forecast.second) is some(time)
      and identical(time, forecast.time)
  }
}

// True if there's a forecast for every two marbles that will meet.
spec fn are_complete(layout: Layout, rolls: [Roll], forecasts: [Forecast]) -> Bool {
  every a in 0..rolls.size {
    every b in 0..rolls.size { a == b or is_watched(layout, rolls, forecasts, a, b) }
  }
}

spec fn is_watched(layout: Layout, rolls: [Roll], forecasts: [Forecast], a: Int, b: Int) -> Bool {
  require 0 <= a < rolls.size, 0 <= b < rolls.size

  (rolls[a].speed == 0.0 and rolls[b].speed == 0.0)
    or (rolls[a].start_time >= rolls[b].start_time and foresees(layout, rolls, forecasts, a, b))
    or (rolls[b].start_time >= rolls[a].start_time and foresees(layout, rolls, forecasts, b, a))
}

spec fn foresees(layout: Layout, rolls: [Roll], forecasts: [Forecast], a: Int, b: Int) -> Bool {
  meeting(layout, rolls, a, b) is none or has_pair(forecasts, a, b)
}

spec fn has_pair(forecasts: [Forecast], a: Int, b: Int) -> Bool {
  any forecast in forecasts { forecast.first == a and forecast.second == b }
}

proof fn nothing_is_sooner(layout: Layout, rolls: [Roll], forecasts: [Forecast], until: F64?) {
  require are_current(layout, rolls, forecasts), are_complete(layout, rolls, forecasts)
  require every forecast in forecasts { until is some(limit) and forecast.time >= limit }

  claim none_meet_before(layout, rolls, until)
}

// A knock changes two rolls, so only the pairs that include one of those have to be asked again.
proof fn renewing_two_is_enough(
  layout: Layout,
  old_rolls: [Roll],
  old_forecasts: [Forecast],
  rolls: [Roll],
  forecasts: [Forecast],
  knocked: Forecast,
) {
  require are_complete(layout, old_rolls, old_forecasts)
  require rolls.size == old_rolls.size, knocked.first < rolls.size, knocked.second < rolls.size
  require every i in 0..rolls.size {
    i == knocked.first or i == knocked.second or identical(rolls[i], old_rolls[i])
  }

  require every roll in rolls {
    roll.start_time <= rolls[knocked.first].start_time
      and roll.start_time <= rolls[knocked.second].start_time
  }

  require every forecast in old_forecasts {
    forecast.involves(knocked.first)
      or forecast.involves(knocked.second)
      or has_pair(forecasts, forecast.first, forecast.second)
  }

  require every other in 0..rolls.size {
    other == knocked.first or foresees(layout, rolls, forecasts, knocked.first, other)
  }

  require every other in 0..rolls.size {
    other == knocked.first
      or other == knocked.second
      or foresees(layout, rolls, forecasts, knocked.second, other)
  }

  claim are_complete(layout, rolls, forecasts)
}

proof fn is_due_at(layout: Layout, rolls: [Roll], forecast: Forecast, time: F64) {
  require meeting(layout, rolls, forecast.first, forecast.second) == forecast.time
  require forecast.time >= time

  claim if forecast.pair(layout, rolls).meets_at(time, forecast.time) {
    may_knock(layout, rolls, forecast.first, forecast.second, time)
  }
}

spec fn is_fastest(layout: Layout, rolls: [Roll], forecasts: [Forecast], next: Forecast) -> Bool {
  require are_current(layout, rolls, forecasts),
    may_knock(layout, rolls, next.first, next.second, next.time)

  speed = next.pair(layout, rolls).closing_speed(next.time)
  every each in forecasts {
    not outruns(each.pair(layout, rolls), each.time, next.time, speed)
  }
}

proof fn nothing_is_faster(layout: Layout, rolls: [Roll], forecasts: [Forecast], next: Forecast) {
  require are_current(layout, rolls, forecasts), are_complete(layout, rolls, forecasts)
  require may_knock(layout, rolls, next.first, next.second, next.time)
  require is_fastest(layout, rolls, forecasts, next)

  claim none_close_faster(layout, rolls, next.first, next.second, next.time)

  spec speed = next.pair(layout, rolls).closing_speed(next.time)
  prove every each in forecasts {
    if rolls[each.first].start_time >= rolls[each.second].start_time {
      can_wait(layout, rolls, each.first, each.second, next.time, speed)
    }
  }
}
