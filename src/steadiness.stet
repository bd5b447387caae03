// How well a shot survives being misjudged.
import ./edge { set_down }
import ./judge { all_goals_met, is_success }
import ./layout { Layout }
import ./motion { Vector }
import ./physics { play }
import ./shot { Shot, heading }

// The misjudged shots form a grid, which has this many steps on each side of the intended shot.
pub const aim_steps = 4
pub const speed_steps = 3
pub const columns = 2 * aim_steps + 1
pub const rows = 2 * speed_steps + 1
const tries = rows * columns

// Returns whether each shot of the grid succeeds, in rows from the hardest to the softest, each
// from left to right. The largest slips are `scale` times the layout's wobble. All of them
// start from the shot's own spot.
pub fn misjudged_outcomes(layout: Layout, shot: Shot, scale: F64 = 1.0) -> List<Bool> {
  claim result.size == 63
  claim every index, works in result {
    works == all_goals_met(
      layout,
      play(set_down(layout, shot.spot), misjudged_velocity(layout, shot, scale, index)),
    )
  }

  ready = set_down(layout, shot.spot)
  List.filled_by(tries, index => {
    is_success(layout, play(ready, misjudged_velocity(layout, shot, scale, index)))
  })
}

fn misjudged_velocity(layout: Layout, shot: Shot, scale: F64, index: Int) -> Vector {
  require 0 <= index < tries

  (harder, rightward) = (speed_steps - index / columns, index % columns - aim_steps)
  percent = scale * layout.speed_wobble * slip(harder, speed_steps)

  // The rows are staggered, so that every shot has its own aim. Otherwise a hairline of success
  // that happened to lie along a column would count seven times.
  aim_slip = slip(rightward * rows + harder, aim_steps * rows + speed_steps)
  degrees = shot.degrees() + scale * layout.aim_wobble * aim_slip
  heading(degrees) * (F64(shot.speed) * (1.0 + percent / 100.0))
}

// Spreads steps over -1 to 1, closest together near 0, since small slips are the commonest. That
// also makes the middle of a narrow range of successes score above its edges.
fn slip(step: Int, steps: Int) -> F64 {
  (1.0 - (1.0 - F64(step.abs()) / F64(steps)).sqrt()).copysign(F64(step))
}

pub fn survivals(layout: Layout, shot: Shot, scale: F64 = 1.0) -> Int {
  claim result == misjudged_outcomes(layout, shot, scale).count_of(true)

  misjudged_outcomes(layout, shot, scale).count(works => works)
}
