import random
import ./edge { Arc, open_spots }
import ./layout_file
import ./shared_layouts { between_two_tenths, edge_ring_with, longest_rattle, ring_with, squeeze }

fn search(layout: Layout, samples: SampleCount) -> Found {
  best_shot(layout, samples, [none], :fine) else panic("some sample doesn't jam")
}

fn works(layout: Layout, shot: Shot) -> Bool {
  is_success(layout, play(set_down(layout, shot.spot), shot.velocity()))
}

// Returns what a search of these samples should find, if none jams. It ranks them by one sort,
// where the search narrows them down in rounds.
fn by_plain_ranking(layout: Layout, shots: [Shot]) -> Found {
  successes = shots.filter(shot => works(layout, shot))
  ranked = if successes.is_empty() {
    shots.sorted_by(shot => shortfall(layout, play(set_down(layout, shot.spot), shot.velocity())))
  } else {
    successes.first_items((shots.size + 19) / 20).sorted_by(shot => {
      (-survivals(layout, shot), -survivals(layout, shot, 2.0), Int(shot.speed))
    })
  }

  Found { shot: ranked[0], successes: successes.size, jams: 0 }
}

test "an easy shot is found, well away from the edges of what works" {
  layout = ring_with("marble red 0 0\nout red")
  found = search(layout, 400)
  expect works(layout, found.shot) and survivals(layout, found.shot, 2.0) == 63
}

test "a steady shot is preferred to a gentler one that only just works" {
  layout = ring_with("marble red 0 0\nout red")
  (fragile, steady) = (Shot { aim: 0, speed: 720 }, Shot { aim: 0, speed: 1200 })
  expect works(layout, fragile)
  expect steadiest(layout, [fragile, steady]) == steady
  expect steadiest(layout, [steady, fragile]) == steady
  expect steadiest(layout, [Shot { aim: 0, speed: 1300 }, steady]) == steady
}

test "a target that's hidden behind another marble is reached through it" {
  layout = ring_with("marble blue 0 0\nmarble red 0 60\nout red\nstay blue")
  found = search(layout, 1000)
  expect works(layout, found.shot)
  expect play(layout, found.shot.velocity()).knocks[..2].map(knock => knock.struck) == [1, 2]
}

test "if nothing works, the nearest miss is returned" {
  layout = ring_with("marble red 0 0\nout red\nspeed 0.2 0.65")
  found = search(layout, 1000)
  expect found.successes == 0 and not works(layout, found.shot)
  expect found.shot.speed > 640
}

test "the search agrees with a plain ranking of its samples" {
  layout = ring_with(
    each(
      "marble red 0 0\nout red",
      "marble red 0 0\nout red\nwobble 3 30",
      "marble blue 0 0\nmarble red 10 60\nout red\nstay blue",
    )
  )
  samples = each(19, 101)
  expected = by_plain_ranking(layout, sample_shots(layout, samples, [none], :fine))
  expect expected.successes > 0
  expect best_shot(layout, samples, [none], :fine) == expected
}

test "a tie goes to the shot that best survives twice the wobble, before the gentlest" {
  layout = ring_with("marble red 0 0\nout red")
  (gentle, steady) = (Shot { aim: 0, speed: 820 }, Shot { aim: 0, speed: 1200 })
  expect survivals(layout, gentle) == survivals(layout, steady)
  expect steadiest(layout, [gentle, steady]) == steady
}

test "the nearest miss is the sample that falls least short" {
  layout = ring_with("marble red 0 0\nmarble blue 0 -150\nout red blue\nspeed 0.2 0.6")
  short_by = sample_shots(layout, 100, [none], :fine)
    .map(shot => shortfall(layout, play(layout, shot.velocity())))
  found = search(layout, 100)
  expect found.successes == 0
  expect shortfall(layout, play(layout, found.shot.velocity())) == short_by.min()
}

test "samples that jam are counted, and are never the nearest miss" (seed: u32) {
  var rng = random.new(seed)

  // No sample is hard enough to get out of this ring.
  var layout = Layout { ..squeeze(edit rng), ring_radius: 5000.0, fastest: 600 }

  // Facing north, the first sample only grazes the small marble. Facing south, it hits it full.
  if rng.chance(0.5) {
    for edit marble in layout.marbles { marble.start = marble.start * -1.0 }
  }

  samples = 1 + rng.below(8)
  runs = sample_shots(layout, samples, [none], :fine).map(shot => play(layout, shot.velocity()))
  finished = runs.filter(run => longest_rattle(run.knocks) <= 100)
  found = best_shot(layout, samples, [none], :fine) else {
    expect finished.is_empty()
    return
  }

  expect found.successes == 0 and found.jams == samples - finished.size
  expect play(layout, found.shot.velocity()) == finished.min_by(run => shortfall(layout, run))
}

test "one open spot is sampled and searched as a shooter that's fixed there is" {
  rest = "marble blue 0 0\nmarble red 10 60\nout red\nstay blue"
  layout = edge_ring_with(rest, [Arc { from: 185, to: 185 }])
  fixed = layout_file.parse("ring 400\nshooter taw -18.2 -208.2\n{rest}")
  samples = each(1, 300)
  expect sample_shots(layout, samples, open_spots(layout), :fine)
    == sample_shots(fixed, samples, [none], :fine).map(shot => Shot { ..shot, spot: 185 })

  found = search(fixed, samples)
  expect best_shot(layout, samples, open_spots(layout), :fine)
    == Found { ..found, shot: Shot { ..found.shot, spot: 185 } }
}

test "successes from all spots are ranked together, and so are misses" {
  (speeds, has_success) = each(("0.2 2.5", true), ("0.2 0.4", false))
  layout = edge_ring_with("marble red 30 60\nout red\nwobble 3 20\nspeed {speeds}", [
    Arc { from: 20, to: 22 },
    Arc { from: 200, to: 202 },
  ])
  shots = sample_shots(layout, 200, open_spots(layout), :fine)
  expected = by_plain_ranking(layout, shots)
  expect (expected.successes > 0) == has_success
  expect best_shot(layout, 200, open_spots(layout), :fine) == expected
}

test "a search in tenths ranks the round shots themselves" {
  (speeds, has_success) = each(("0.2 2.5", true), ("0.01 0.46", false))
  rest = "marble red 30 60\nout red\nwobble 3 20\nspeed {speeds}"
  layout = each(ring_with(rest), edge_ring_with(rest, [Arc { from: 200, to: 202 }]))
  shots = sample_shots(layout, 200, open_spots(layout), :tenths)
  expect shots.all(shot => shot.aim % 10 == 0 and shot.speed % 100 == 0)
  expected = by_plain_ranking(layout, shots)
  expect (expected.successes > 0) == has_success
  expect best_shot(layout, 200, open_spots(layout), :tenths) == expected
}

test "a marble that lies between two tenths of a degree is missed by a search in tenths" {
  layout = between_two_tenths(each(-1, 1))
  expect search(layout, 20).successes > 0
  expect best_shot(layout, 20, [none], :tenths) is some(found)
    and found.successes == 0
    and found.shot.fits(:tenths)
}
