// Plays the samples, and picks the success that best survives being misjudged.
import parallel
import ./edge { set_down }
import ./judge { all_goals_met, is_success, shortfall }
import ./layout { Layout, Spot, shooter }
import ./physics { play }
import ./run { Run, has_jam }
import ./sampling { SampleCount, sample_shots }
import ./shot { Precision, Shot }
import ./steadiness { survivals }

// Measuring a shot's steadiness takes dozens of runs, so it's done for at most one sample in this
// many. That leaves successes out only when they're plentiful.
const samples_per_comparison = 20

pub data Found { shot: Shot, successes: Int, jams: Size }

type Outcome = worked | missed | jammed

// Returns the nearest miss if no sample succeeds, and none if they all jam.
pub fn best_shot(
  layout: Layout,
  samples: SampleCount,
  spots: [Spot?],
  precision: Precision,
) -> Found? {
  spec sampled = sample_shots(layout, samples, spots, precision)
  spec working = sampled.filter(shot => outcome_of(layout, shot) is :worked)
  claim sampled.size == samples
  claim (result is none) == sampled.all(shot => outcome_of(layout, shot) is :jammed)
  claim if result is some(found) {
    found.successes == working.size
      and found.jams == sampled.count(shot => outcome_of(layout, shot) is :jammed)
  }

  claim if result is some(found) {
    sampled.has(found.shot) and outcome_of(layout, found.shot) is not :jammed
  }

  claim if result is some(found) { spots.has(found.shot.spot) }
  claim if result is some(found) {
    found.shot.fits(precision) and layout.slowest <= found.shot.speed <= layout.fastest
  }

  // A miss is never chosen over a success, or passed off as one.
  claim if result is some(found) {
    sampled.any(shot => outcome_of(layout, shot) is :worked)
        == (outcome_of(layout, found.shot) is :worked)
      and (found.successes > 0) == (outcome_of(layout, found.shot) is :worked)
  }

  // One success is compared for every 20 samples, and none of those is steadier than the result.
  claim every shot in working.first_items(samples.ceil_div(20)) {
    result is some(found) and survivals(layout, shot) <= survivals(layout, found.shot)
  }

  shots = sample_shots(layout, samples, spots, precision)
  (successes, misses) = sort_out(layout, shots)
  jam_count = shots.size - successes.size - misses.size
  if jam_count == shots.size { return none }

  shot = if successes.is_empty() {
    nearest_miss(layout, misses)
  } else {
    steadiest(layout, successes.first_items(shots.size.ceil_div(samples_per_comparison)))
  }

  Found { shot, successes: successes.size, jams: jam_count }
}

fn play_shot(layout: Layout, shot: Shot) -> Run {
  claim identical(result, play(set_down(layout, shot.spot), shot.velocity()))

  // A fixed shooter is in place already, which saves copying the layout for every sample.
  if layout.is_fixed(shooter) and shot.spot is none { return play(layout, shot.velocity()) }
  play(set_down(layout, shot.spot), shot.velocity())
}

fn outcome_of(layout: Layout, shot: Shot) -> Outcome {
  claim (result is :worked) == all_goals_met(layout, play_shot(layout, shot))
  claim (result is :jammed) == has_jam(play_shot(layout, shot).knocks)

  run = play_shot(layout, shot)
  if run.is_jammed { :jammed } else if is_success(layout, run) { :worked } else { :missed }
}

// Returns the shots that work and those that miss. The rest jam.
fn sort_out(layout: Layout, shots: [Shot]) -> (List<Shot>, List<Shot>) {
  claim result.0 == shots.filter(shot => outcome_of(layout, shot) is :worked)
  claim every shot in result.1 { shots.has(shot) and outcome_of(layout, shot) is :missed }

  claim result.0.size + result.1.size + shots.count(shot => outcome_of(layout, shot) is :jammed)
    == shots.size

  outcomes = parallel.map(shots, shot => outcome_of(layout, shot))
  var successes = List<Shot>(), misses = List<Shot>()
  for i, shot in shots {
    match outcomes[i] {
      :worked => successes.push(shot)
      :missed => misses.push(shot)
      :jammed => {}
    }
  }

  (successes, misses)
}

fn nearest_miss(layout: Layout, shots: [Shot]) -> Shot {
  claim shots.has(result)

  shortfalls = parallel.map(shots, shot => shortfall(layout, play_shot(layout, shot)))
  shots[shortfalls.find_min_by(distance => distance) else panic("there's at least one shot")]
}

// A tie goes to the shot that best survives twice the wobble, and then to the gentlest.
fn steadiest(layout: Layout, shots: [Shot]) -> Shot {
  require not shots.is_empty()

  claim shots.has(result)
  claim every shot in shots { survivals(layout, shot) <= survivals(layout, result) }

  finalists = most_surviving(layout, most_surviving(layout, shots, 1.0), 2.0)
  finalists.min_by(shot => shot.speed) else panic("some shot survives most often")
}

fn most_surviving(layout: Layout, shots: [Shot], scale: F64) -> List<Shot> {
  require not shots.is_empty()

  claim every best in result { shots.has(best) }
  claim every best in result {
    every shot in shots {
      survivals(layout, shot, scale) <= survivals(layout, best, scale)
    }
  }

  counts = parallel.map(shots, shot => survivals(layout, shot, scale))
  most = counts.max() else panic("there's at least one shot")
  var best = List<Shot>()
  for i, shot in shots {
    if counts[i] == most { best.push(shot) }
  }

  best
}
