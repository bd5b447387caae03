// The contacts that are still to come. A knock changes only two rolls, so the rest are kept.
part forecast_proofs

import ./contact { first_contact }
import ./layout { Layout }
import ./motion { Roll }
import ./run { Run }
import ./schedule { meeting, none_meet_before }

// Two marbles will touch at this time, unless either is knocked first.
pub data Forecast { time: F64, first: Size, second: Size }

pub fn Forecast.involves(self, marble: Size) -> Bool { @first == marble or @second == marble }

// Adds the next contact of `marble` with each other marble but `skipped`.
pub fn add_forecasts(
  edit forecasts: List<Forecast>,
  layout: Layout,
  run: Run,
  marble: Size,
  skipped: Size,
) {
  proved require marble < run.last_rolls.size and run.last_rolls.size == layout.marbles.size
  proved require identical(run.last_rolls[marble].start_time, run.now())

  claim every forecast in old forecasts { has_pair(forecasts, forecast.first, forecast.second) }

  claim if are_current(layout, run.last_rolls, old forecasts) {
    are_current(layout, run.last_rolls, forecasts)
  }

  claim if every forecast in old forecasts { forecast.time >= run.now() } {
    every forecast in forecasts { forecast.time >= run.now() }
  }

  claim every other in 0..run.last_rolls.size {
    other == marble
      or other == skipped
      or foresees(layout, run.last_rolls, forecasts, marble, other)
  }

  for other, roll in run.last_rolls {
    if other == marble or other == skipped { continue }
    reach = layout.marbles[marble].radius + layout.marbles[other].radius
    if first_contact(run.last_rolls[marble], roll, reach, run.now()) is some(time) {
      forecasts.push(Forecast { time, first: marble, second: other })
    }
  }
}
