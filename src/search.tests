import ./layout_file
import ./samples { ring_with }

test "the samples reach both edges of a marble and both ends of the speeds, and nothing else" {
  // The marble spans 4.17 degrees on each side of north.
  shots = sample_shots(ring_with("marble red 0 0\nout red\nspeed 1 1.1"), 3000)
  aims = Set.of(shots.map(shot => shot.aim))
  expect aims.size == 2 * 417 + 1 and aims.has(417) and aims.has(full_turn - 417)
  speeds = shots.map(shot => shot.speed)
  expect speeds.min() == 1000 and speeds.max() == 1100
}

test "a small, distant marble can be aimed at" {
  layout = layout_file.parse(
    "ring 50\nshooter taw -10000 -10000 5\nmarble red 0 0 5\nmarble far 10000 -10000 5\nout red"
  )
  expect aims_at_marbles(layout) == [4498, 4499, 4500, 4501, 4502, 8999, 9000, 9001]
}

test "an easy shot is found, well away from the edges of what works" {
  layout = ring_with("marble red 0 0\nout red")
  found = best_shot(layout, 400)
  expect works(layout, found.shot) and survivals(layout, found.shot, 2.0) == 63
}

test "a steady shot is preferred to a gentler one that only just works" {
  layout = ring_with("marble red 0 0\nout red")
  (fragile, steady) = (Shot { aim: 0, speed: 720 }, Shot { aim: 0, speed: 1200 })
  expect works(layout, fragile)
  expect steadiest(layout, [fragile, steady]) == steady
  expect steadiest(layout, [steady, fragile]) == steady
  expect steadiest(layout, [Shot { aim: 0, speed: 1300 }, steady]) == steady
}

test "a target that's hidden behind another marble is reached through it" {
  layout = ring_with("marble blue 0 0\nmarble red 0 60\nout red\nstay blue")
  found = best_shot(layout, 1000)
  expect works(layout, found.shot)
  expect play(layout, found.shot.velocity()).knocks[..2].map(knock => knock.struck) == [1, 2]
}

test "if nothing works, the nearest miss is returned" {
  layout = ring_with("marble red 0 0\nout red\nspeed 0.2 0.65")
  found = best_shot(layout, 1000)
  expect found.successes == 0 and not works(layout, found.shot)
  expect found.shot.speed > 640
}
