import ./edge { Arc, open_spots }
import ./layout { Speed }
import ./layout_file
import ./physics { play }
import ./shared_layouts { between_two_tenths, edge_ring_with, ring_with }

test "the samples reach both edges of a marble and both ends of the speeds, and nothing else" {
  // The marble spans 4.17 degrees on each side of north.
  shots = sample_shots(ring_with("marble red 0 0\nout red\nspeed 1 1.1"), 3000, [none], :fine)
  aims = Set.of(shots.map(shot => shot.aim))
  expect aims.size == 2 * 417 + 1 and aims.has(417) and aims.has(full_turn - 417)
  speeds = shots.map(shot => shot.speed)
  expect speeds.min() == 1000 and speeds.max() == 1100
}

test "each part of the aims is sampled with each part of the speeds" {
  layout = ring_with("marble red 220 -220\nmarble near 0 0\nout near\nspeed 1 1.999")
  var counts = Map<(Bool, Int), Int>()
  for shot in sample_shots(layout, 1000, [none], :fine) {
    counts.increment((8000 < shot.aim < 10_000, shot.speed / 200))
  }

  expect counts.size == 10 and counts.all((_, count) => 90 <= count <= 110)
}

test "a small, distant marble can be aimed at" {
  layout = layout_file.parse(
    "ring 50\nshooter taw -10000 -10000 5\nmarble red 0 0 5\nmarble far 10000 -10000 5\nout red"
  )
  expect aims_at_marbles(layout, :fine) == [4498, 4499, 4500, 4501, 4502, 8999, 9000, 9001]
}

test "each open spot gets its share of the samples, aimed at a marble from there" {
  layout = edge_ring_with("marble red 30 60\nmarble post 0 214\nout red", [
    Arc { from: 350, to: 10 },
    Arc { from: 180, to: 180 },
  ])
  open = open_spots(layout)
  expect open == [5, 6, 7, 8, 9, 10, 180, 350, 351, 352, 353, 354, 355]

  samples = each(1, 12, 13, 14, 200)
  shots = sample_shots(layout, samples, open, :fine)
  shares = open.map(spot => shots.count(shot => shot.spot == spot))
  expect shares.sum() == samples
  expect shares.all(share => samples / 13 <= share <= (samples + 12) / 13)
  for shot in shots {
    hard = heading(shot.degrees()) * 5000.0
    expect not play(set_down(layout, shot.spot), hard).knocks.is_empty()
  }
}

test "a few samples, or the first few of many, come from all round the ring" {
  layout = edge_ring_with("marble red 0 0\nout red")
  shots = sample_shots(layout, each(12, 400), open_spots(layout), :fine)
  expect Set.of(shots[..12].filter_map(shot => shot.spot).map(spot => spot / 60)).size == 6
}

// Every 53rd item of the sequence has nearly the same aim, and every 93rd the same speed.
test "each spot's samples cover its aims and the speeds, however many spots there are" {
  spots = each(i32(53), 93)
  layout = edge_ring_with("marble red 0 0\nout red\nspeed 1 2", [Arc { from: 10, to: 9 + spots }])
  var quarters = Set<(Spot, Bool, Bool)>()
  for shot in sample_shots(layout, 12 * spots, open_spots(layout), :fine) {
    spot = shot.spot else panic("an edge shooter's shot has a spot")
    quarters.add((spot, shot.aim < (spot + 180) * 100, shot.speed < 1500))
  }

  expect quarters.size == 4 * spots
}

test "samples in tenths reach every tenth that's on a marble and in the speed line, and no other" {
  // The marble spans 4.17 degrees on each side of north.
  layout = ring_with("marble red 0 0\nout red\nspeed {each("1 1.2", "0.901 1.299")}")
  shots = sample_shots(layout, 3000, [none], :tenths)
  expect Set.of(shots.map(shot => Int(shot.aim)))
    == Set.of(List.filled_by(83, i => (10 * i - 410).floor_mod(full_turn)))
  expect Set.of(shots.map(shot => Int(shot.speed))) == Set.of([1000, 1100, 1200])
}

test "the speeds in a speed line are counted" (one: Speed, other: Speed) {
  (slowest, fastest) = (min(one, other), max(one, other))
  layout = Layout { ..ring_with("marble red 0 0\nout red"), slowest, fastest }
  speeds = List.filled_by(10_001, speed => speed).filter(speed => slowest <= speed <= fastest)
  expect speed_count(layout, :fine) == speeds.size
  expect speed_count(layout, :tenths) == speeds.count(speed => speed % 100 == 0)
}

test "a marble that lies between two tenths of a degree is aimed just beside" {
  layout = between_two_tenths(each(-1, 1))
  expect aims_at_marbles(layout, :tenths).is_empty()
  expect aims_to_try(layout, :tenths).all(aim => aim is 35_990 | 0 | 10)
}
