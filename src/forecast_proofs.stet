// Why the list of forecasts is always just what the solver would say if it were asked afresh.
part of forecast

// True if no forecast was made for a roll that has since been knocked.
pub spec fn are_current(layout: Layout, rolls: [Roll], forecasts: [Forecast]) -> Bool {
  every forecast in forecasts {
    forecast.first != forecast.second
      and meeting(layout, rolls, forecast.first, forecast.second) is some(time)
      and identical(time, forecast.time)
  }
}

// True if there's a forecast for every two marbles that will meet.
pub spec fn are_complete(layout: Layout, rolls: [Roll], forecasts: [Forecast]) -> Bool {
  every a in 0..rolls.size {
    every b in 0..rolls.size { a == b or is_watched(layout, rolls, forecasts, a, b) }
  }
}

spec fn is_watched(layout: Layout, rolls: [Roll], forecasts: [Forecast], a: Int, b: Int) -> Bool {
  require 0 <= a < rolls.size, 0 <= b < rolls.size

  (rolls[a].speed == 0.0 and rolls[b].speed == 0.0)
    or (rolls[a].start_time >= rolls[b].start_time and foresees(layout, rolls, forecasts, a, b))
    or (rolls[b].start_time >= rolls[a].start_time and foresees(layout, rolls, forecasts, b, a))
}

spec fn foresees(layout: Layout, rolls: [Roll], forecasts: [Forecast], a: Int, b: Int) -> Bool {
  meeting(layout, rolls, a, b) is none or has_pair(forecasts, a, b)
}

spec fn has_pair(forecasts: [Forecast], a: Int, b: Int) -> Bool {
  any forecast in forecasts { forecast.first == a and forecast.second == b }
}

pub proof fn nothing_is_sooner(layout: Layout, rolls: [Roll], forecasts: [Forecast], until: F64?) {
  require are_current(layout, rolls, forecasts), are_complete(layout, rolls, forecasts)
  require every forecast in forecasts { until is some(limit) and forecast.time >= limit }

  claim none_meet_before(layout, rolls, until)
}

// A knock changes two rolls, so only the pairs that include one of those have to be asked again.
pub proof fn renewing_two_is_enough(
  layout: Layout,
  old_rolls: [Roll],
  old_forecasts: [Forecast],
  rolls: [Roll],
  forecasts: [Forecast],
  first: Size,
  second: Size,
) {
  require are_complete(layout, old_rolls, old_forecasts)
  require rolls.size == old_rolls.size, first < rolls.size, second < rolls.size
  require every i in 0..rolls.size {
    i == first or i == second or identical(rolls[i], old_rolls[i])
  }

  require every roll in rolls {
    roll.start_time <= rolls[first].start_time and roll.start_time <= rolls[second].start_time
  }

  require every forecast in old_forecasts {
    forecast.involves(first)
      or forecast.involves(second)
      or has_pair(forecasts, forecast.first, forecast.second)
  }

  require every other in 0..rolls.size {
    other == first or foresees(layout, rolls, forecasts, first, other)
  }

  require every other in 0..rolls.size {
    other == first or other == second or foresees(layout, rolls, forecasts, second, other)
  }

  claim are_complete(layout, rolls, forecasts)
}
