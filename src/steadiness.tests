import ./samples { ring_with }

fn picture(outcomes: [Bool]) -> List<Text> {
  outcomes.chunks(columns).map(row => {
    var marks = ""
    for works in row {
      marks.add(if works { "o" } else { "." })
    }

    marks
  })
}

test "a shot that's barely hard enough fails if it's any softer" {
  // The target has to roll 208 mm, which takes 716 mm/s.
  layout = ring_with("marble red 0 0\nout red\nwobble 0 9")
  expect survivals(layout, Shot { aim: 0, speed: 720 }) == 4 * columns
  expect picture(misjudged_outcomes(layout, Shot { aim: 0, speed: 720 }))[3..5]
    == ["ooooooooo", "........."]
}

test "a shot near the target's right edge fails if it goes further right" {
  // The target's edge is 4.17 degrees to the right.
  layout = ring_with("marble red 0 0\nout red\nwobble 4 0")
  expect picture(misjudged_outcomes(layout, Shot { aim: 250, speed: 2500 }))[3] == "ooooooo.."
  expect picture(misjudged_outcomes(layout, Shot { aim: 250, speed: 2500 }, 2.0))[3] == "oooooo..."
}

test "the middle of a range of successes is steadier than its edge, even if the wobble spans it all" {
  layout = ring_with("marble red 0 0\nout red\nwobble 10 0")
  expect survivals(layout, Shot { aim: 0, speed: 2000 })
    > survivals(layout, Shot { aim: 350, speed: 2000 })
}

test "slips are even on both sides, and reach the whole wobble" {
  expect slip(0, 31) == 0.0 and slip(31, 31) == 1.0 and slip(-31, 31) == -1.0
  expect slip(3, 4) == 0.5 and slip(-3, 4) == -0.5
}
