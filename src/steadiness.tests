import ./shared_layouts { ring_with }

fn picture(outcomes: [Bool]) -> List<Text> {
  outcomes.chunks(columns).map(row => {
    var marks = ""
    for works in row {
      marks.add(if works { "o" } else { "." })
    }

    marks
  })
}

test "a shot that's barely hard enough fails if it's any softer" {
  // The target has to roll 208 mm, which takes 716 mm/s.
  layout = ring_with("marble red 0 0\nout red\nwobble 0 9")
  expect survivals(layout, Shot { aim: 0, speed: 720 }) == 4 * columns
  expect picture(misjudged_outcomes(layout, Shot { aim: 0, speed: 720 }))[3..5]
    == ["ooooooooo", "........."]
}

test "a shot near the target's right edge fails if it goes further right" {
  // The target's edge is 4.17 degrees to the right.
  layout = ring_with("marble red 0 0\nout red\nwobble 4 0")
  expect picture(misjudged_outcomes(layout, Shot { aim: 250, speed: 2500 }))[3] == "ooooooo.."
  expect picture(misjudged_outcomes(layout, Shot { aim: 250, speed: 2500 }, 2.0))[3] == "oooooo..."
}

test "the middle of a range of successes is steadier than its edge, even if the wobble spans it all" {
  layout = ring_with("marble red 0 0\nout red\nwobble 10 0")
  expect survivals(layout, Shot { aim: 0, speed: 2000 })
    > survivals(layout, Shot { aim: 350, speed: 2000 })
}

test "slips are even on both sides, and reach the whole wobble" {
  expect slip(0, 31) == 0.0 and slip(31, 31) == 1.0 and slip(-31, 31) == -1.0
  expect slip(3, 4) == 0.5 and slip(-3, 4) == -0.5
}

test "the tries are centered on the shot, and fill its wobble without passing it" (shot: Shot) {
  layout = ring_with("marble red 0 0\nout red\nwobble 3 20")
  scale = each(1.0, 2.0)
  intended = shot.velocity()
  velocities = List.filled_by(63, index => misjudged_velocity(layout, shot, scale, index))
  expect velocities[31] == intended

  turns = velocities.map(each => each.cross(intended).atan2(each.dot(intended)).to_degrees())
  percents = velocities.map(each => 100.0 * (each.length() / F64(shot.speed) - 1.0))
  for (slips, wobble) in [(turns.sorted(), 3.0 * scale), (percents.sorted(), 20.0 * scale)] {
    expect slips[62].is_near(wobble, 1e-9)
    expect slips.count(each => each.abs() < wobble / 2.0) > 63 / 2
    for i in 0..63 { expect (slips[i] + slips[62 - i]).abs() < 1e-9 }
  }

  // Every try has its own aim.
  expect Set.of(turns.map(turn => turn.round_to(6).to_fixed(6))).size == 63
}
