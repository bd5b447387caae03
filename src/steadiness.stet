// How well a shot survives being misjudged.
import ./judge { is_success }
import ./layout { Layout }
import ./physics { play }
import ./shot { Shot, heading }

// The misjudged shots form a grid, which has this many steps on each side of the intended shot.
pub const aim_steps = 4
pub const speed_steps = 3
pub const columns = 2 * aim_steps + 1
pub const rows = 2 * speed_steps + 1

// Returns whether each shot of the grid succeeds, in rows from the hardest to the softest, each
// from left to right. The grid's edges are `scale` times the layout's wobble from its center.
pub fn misjudged_outcomes(layout: Layout, shot: Shot, scale: F64 = 1.0) -> List<Bool> {
  var outcomes = List<Bool>()
  for harder in reverse -speed_steps..=speed_steps {
    percent = scale * layout.speed_wobble * F64(harder) / F64(speed_steps)
    for rightward in -aim_steps..=aim_steps {
      degrees = shot.degrees() + scale * layout.aim_wobble * F64(rightward) / F64(aim_steps)
      velocity = heading(degrees) * (F64(shot.speed) * (1.0 + percent / 100.0))
      outcomes.push(is_success(layout, play(layout, velocity)))
    }
  }

  outcomes
}

pub fn survivals(layout: Layout, shot: Shot, scale: F64 = 1.0) -> Int {
  misjudged_outcomes(layout, shot, scale).count(works => works)
}
