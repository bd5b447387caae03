import random
import vectors { vec2 }
import ./contact { first_contact }
import ./layout { shooter }
import ./physics { play }
import ./run { Run }
import ./shared_layouts { dead_heat, huddle, pairs, ring_with, shot_at_a_row }
import ./shot { heading }

// Returns whether a marble with this velocity meets another at once, which is `gap` to its right.
fn meet_at_once(gap: F64, velocity: Vector, other_velocity: Vector) -> Bool {
  first = Roll(0.0, vec2(0.0, 0.0), velocity, 500.0)
  second = Roll(0.0, vec2(16.0 + gap, 0.0), other_velocity, 500.0)
  contact = first_contact(first, second, 16.0, 0.0) else panic("they meet")
  Pair { first, second, reach: 16.0 }.meets_at(0.0, contact)
}

test "marbles meet at once if they're within a ten-millionth of a millimeter, at any speed" {
  velocity = vec2(each(1.0, 300.0, 10_000.0), 0.0)
  expect meet_at_once(each(-1e-9, 0.0, 0.9e-7), velocity, vec2(0.0, 0.0))
  expect not meet_at_once(1.1e-7, velocity, vec2(0.0, 0.0))
}

// The solver starts afresh when either stops, and so puts this contact a moment late.
test "a marble that rounding has left barely moving is hit at once" {
  expect meet_at_once(0.0, vec2(1000.0, 0.0), vec2(1e-7, 0.0))
}

// In the next two, friction takes more from the second marble's rightward speed than the first's.
test "touching marbles that friction presses together meet at once, unless they're parting" {
  expect meet_at_once(1e-14, vec2(20.0, 10.0), vec2(20.0 + each(-1e-13, 0.0, 1e-13), 0.0))
  expect not meet_at_once(0.0, vec2(20.0, 10.0), vec2(20.0 + each(1e-4, 0.1), 0.0))
}

test "marbles that only brush now don't meet until they come back together" {
  expect not meet_at_once(0.0, vec2(60.0, 38.0), vec2(60.0, 0.0))
}

test "a marble that's driven into two first hits the one that it's heading for, gap or no gap" {
  spread = 1.0 + each(0.0, 1e-4)
  (x, y) = (8.0 * spread, 8.0 * F64(3).sqrt() * spread)
  layout = ring_with("marble apex 0 0\nmarble left {-x} {y}\nmarble right {x} {y}\nout left")

  // A hit on the apex's right side sends it left.
  (degrees, first_hit) = each((0.5, 2), (-0.5, 3))
  expect pairs(play(layout, heading(degrees) * 1000.0))[..2] == [(0, 1), (1, first_hit)]
}

// Lists the pairs that knock at the run's first instant, each with its lower marble first.
fn first_pairs(run: Run) -> List<(Int, Int)> {
  run.knocks
    .filter(knock => knock.time < run.knocks[0].time + 1e-9)
    .map(knock => (min(knock.striker, knock.struck), max(knock.striker, knock.struck)))
}

// Plays a row's first instant by the rule alone, with no times and no gaps, until no pair closes at
// 1 mm/s or it jams. Pair N is marble N and the one beyond it.
fn row_by_the_rule(layout: Layout, arriving: F64) -> List<(Int, Int)> {
  marbles = layout.marbles
  var speeds = List.filled(marbles.size, 0.0), knocked = List<(Int, Int)>(), is_jammed = false
  speeds[shooter] = arriving
  from_the_left = List
    .filled_by(marbles.size - 1, n => n)
    .sorted_by(n => (marbles[n].start.x, marbles[n].start.y))
  loop {
    closings = List.filled_by(marbles.size - 1, n => speeds[n] - speeds[n + 1])
    fastest = closings.max() else panic("a row has a pair")
    if fastest < 1.0 or is_jammed { return knocked }

    n = from_the_left.first_where(pair => closings[pair] >= fastest - 0.00001)
      else panic("some pair is the fastest")
    (near, far) = (marbles[n].mass(), marbles[n + 1].mass())
    change = closings[n] + max(layout.bounce * closings[n], 1.0)
    speeds[n] -= change * far / (near + far)
    speeds[n + 1] += change * near / (near + far)
    knocked.push((n, n + 1))
    is_jammed = knocked.count(pair => pair.0 == n) > 100
  }
}

test "a touching row knocks in the rule's order, wherever it lies" (seed: u32) {
  var rng = random.new(seed)
  (layout, velocity) = shot_at_a_row(edit rng)
  run = play(layout, velocity)
  expected = row_by_the_rule(layout, run.knocks[0].closing_speed)
  expect first_pairs(run).first_items(expected.size) == expected
}

test "a dead heat goes to the left marble, or else the lower, wherever they stand" (seed: u32) {
  var rng = random.new(seed)
  (layout, velocity) = dead_heat(edit rng)
  (one, other) = (layout.marbles[1].start, layout.marbles[2].start)
  winner = if (one.x, one.y) < (other.x, other.y) { 1 } else { 2 }
  expect pairs(play(layout, velocity))[0] == (shooter, winner)
}

test "a huddle's first instant is the same wherever the huddle is put" (seed: u32) {
  var rng = random.new(seed)
  layout = huddle(edit rng, [[8.0, 8.0], [7.95, 12.5]][rng.below(2)], 0.0)
  var moved = copy layout
  shift = vec2(rng.float() - 0.5, rng.float() - 0.5) * [1.0, 400.0, 19_000.0][rng.below(3)]
  for edit marble in moved.marbles { marble.start = marble.start + shift }

  for degrees in [30.0 * F64(rng.below(12)), rng.float() * 360.0] {
    velocity = heading(degrees) * (10.0 + rng.float() * 3000.0)
    expect first_pairs(play(moved, velocity)) == first_pairs(play(layout, velocity))
  }
}

test "a marble that's a millionth of a millimeter nearer is hit first, and it's no dead heat" {
  layout = ring_with("marble left -8 0\nmarble right 8 -0.000001\nout left")
  run = play(layout, vec2(0.0, each(600.0, 10_000.0)))
  expect pairs(run)[..2] == [(0, 2), (0, 1)] and run.knocks[0].time < run.knocks[1].time
}

test "of two marbles that are reached at once, the one that's hit more squarely goes first" {
  // Both touch taw when it gets to the center.
  layout = ring_with("marble left -12.8 9.6\nmarble right 9.6 12.8\nout left")
  run = play(layout, vec2(0.0, each(600.0, 1500.0, 10_000.0)))
  expect pairs(run)[..2] == [(0, 2), (0, 1)] and run.knocks[0].time == run.knocks[1].time
}
