import random
import ./layout_file
import ./shared_layouts { crowd, gentle_shot, huddle, pairs, ring_with, tight_huddle }
import ./shot { heading }

test "a miss knocks nothing" {
  run = play(ring_with("marble red 17 0\nout red"), vec2(0.0, 2000.0))
  expect run.knocks.is_empty()
  expect run.last_rolls[1].resting_place() == vec2(17.0, 0.0)
}

test "a full hit passes the speed on, as the textbook says" {
  layout = ring_with("marble red 0 0\nout red")
  [knock] = play(layout, vec2(0.0, 1000.0)).knocks else panic("one knock")
  arriving = (1000.0 * 1000.0 - 2.0 * 0.06 * 9810.0 * 204.0).sqrt()
  expect knock.closing_speed.is_near(arriving, 1e-9)
  expect knock.struck_roll.speed.is_near(0.95 * arriving, 1e-9)
  expect knock.striker_roll.speed.is_near(0.05 * arriving, 1e-9)
}

test "a marble of twice the size weighs eight times as much" {
  layout = ring_with("marble big 0 0 32\nout big\nbounce 1")
  [knock] = play(layout, vec2(0.0, 1000.0)).knocks else panic("one knock")
  expect knock.struck_roll.velocity_at(knock.time).y.is_near(knock.closing_speed * 2.0 / 9.0, 1e-9)
  expect knock.striker_roll.velocity_at(knock.time).y
    .is_near(knock.closing_speed * -7.0 / 9.0, 1e-9)
}

test "equal, perfectly bouncy marbles leave a cut at right angles" {
  layout = ring_with("marble red 8 0\nout red\nbounce 1")
  [knock] = play(layout, vec2(0.0, 1000.0)).knocks else panic("one knock")
  expect (knock.struck_roll.heading - heading(30.0)).length() < 1e-9
  expect (knock.striker_roll.heading - heading(-60.0)).length() < 1e-9
}

test "a knock travels down a row, however fast the shot" {
  layout = ring_with("marble far 0 100\nmarble near 0 0\nmarble middle 0 50\nout far")
  run = play(layout, vec2(0.0, each(1500.0, 1e4, 1e6)))
  expect pairs(run)[..3] == [(0, 2), (2, 3), (3, 1)]
}

test "a touching row acts as Newton's cradle" {
  layout = ring_with("marble a 0 0\nmarble b 0 16\nmarble c 0 32\nout c\nbounce 1")
  run = play(layout, vec2(0.0, 1000.0))
  expect pairs(run) == [(0, 1), (1, 2), (2, 3)]
  expect run.last_rolls.map(roll => roll.speed > 1e-6) == [false, false, false, true]
}

test "a marble that was knocked aside isn't hit where it used to be going" {
  layout = ring_with("marble red 8 0\nmarble behind 0 100\nout red")
  expect pairs(play(layout, vec2(0.0, 2000.0))) == [(0, 1)]
}

test "each knock keeps momentum, and adds no energy" (seed: u32) {
  var rng = random.new(seed)
  check_knocks_conserve(crowd(edit rng), heading(rng.normal() * 8.0) * (rng.float() * 10000.0))
  check_knocks_conserve(tight_huddle(edit rng), gentle_shot(edit rng))
}

fn check_knocks_conserve(layout: Layout, velocity: Vector) {
  run = play(layout, velocity)
  var rolls = copy run.first_rolls
  for knock in run.knocks {
    (a, b) = (layout.marbles[knock.striker].mass(), layout.marbles[knock.struck].mass())
    a_before = rolls[knock.striker].velocity_at(knock.time)
    b_before = rolls[knock.struck].velocity_at(knock.time)
    a_after = knock.striker_roll.velocity_at(knock.time)
    b_after = knock.struck_roll.velocity_at(knock.time)
    expect ((a_after - a_before) * a + (b_after - b_before) * b).length() < 1e-9 * (a + b)
    expect a * a_after.length_squared() + b * b_after.length_squared()
      <= (a * a_before.length_squared() + b * b_before.length_squared()) * (1.0 + 1e-12)
    rolls[knock.striker] = knock.striker_roll
    rolls[knock.struck] = knock.struck_roll
  }

  expect rolls == run.last_rolls
}

// Friction takes energy in proportion to weight and distance, and only the hand puts any in.
test "weight for weight, the marbles roll no further in all than the shooter would alone" (
  seed: u32,
) {
  var rng = random.new(seed)
  layout = tight_huddle(edit rng)
  run = play(layout, gentle_shot(edit rng))
  var spent = 0.0
  for index, marble in layout.marbles {
    rolls = run.rolls_of(index)
    for i, roll in rolls {
      spent += marble.mass() * roll.distance_at(rolls.get(i + 1)?.start_time else roll.stop_time())
    }
  }

  expect spent <= layout.marbles[shooter].mass() * run.first_rolls[shooter].length() * (1.0 + 1e-9)
}

test "a marble's rolls lead from its place in the layout to its last roll" (seed: u32) {
  var rng = random.new(seed)
  layout = crowd(edit rng)
  run = play(layout, heading(rng.normal() * 8.0) * 2000.0)
  for index, marble in layout.marbles {
    rolls = run.rolls_of(index)
    expect rolls.size == 1 + run.knocks.count(knock => knock.involves(index))
    expect rolls[0].from == marble.start and rolls.last() == run.last_rolls[index]
    for i in 1..rolls.size {
      expect rolls[i].from == rolls[i - 1].position_at(rolls[i].start_time)
    }
  }
}

test "the faster marble is the striker, and the two part as the bounce says" (seed: u32) {
  var rng = random.new(seed)
  layout = crowd(edit rng)
  run = play(layout, heading(rng.normal() * 8.0) * (rng.float() * 10000.0))
  var rolls = copy run.first_rolls
  for knock in run.knocks {
    line = (knock.struck_roll.from - knock.striker_roll.from).normalize_or_zero()
    [striker, struck, striker_after, struck_after] = [
      rolls[knock.striker],
      rolls[knock.struck],
      knock.striker_roll,
      knock.struck_roll,
    ].map(roll => roll.velocity_at(knock.time).dot(line)) else panic("four rolls")
    expect striker >= -struck - 1e-9
    expect knock.closing_speed.is_near(striker - struck, 1e-9)

    // Marbles that close at under 1 mm/s keep their relative speed, and only turn it outward.
    approach =
      rolls[knock.striker].velocity_at(knock.time) - rolls[knock.struck].velocity_at(knock.time)
    parting = if striker - struck >= 1.0 {
      max(layout.bounce * (striker - struck), 1.0)
    } else {
      approach.length() / vec2(approach.cross(line), 1.0).length()
    }

    expect (struck_after - striker_after).is_near(parting, 1e-9)
    rolls[knock.striker] = knock.striker_roll
    rolls[knock.struck] = knock.struck_roll
  }
}

test "a shot plays the same, whatever the marbles' order and names" (seed: u32) {
  var rng = random.new(seed)
  layout = huddle(edit rng, [[8.0, 8.0], [8.0, 12.5]][rng.below(2)], 0.0)
  var shuffled = copy layout
  rng.shuffle(edit shuffled.marbles[shooter + 1..])
  for i, edit marble in shuffled.marbles { marble.name = "m{i}" }

  // A shot along a row or between two makes the closest ties.
  for degrees in [30.0 * F64(rng.below(12)), rng.float() * 360.0] {
    velocity = heading(degrees) * (10.0 + rng.float() * 3000.0)
    expect courses(play(shuffled, velocity)) == courses(play(layout, velocity))
  }
}

// Returns the two rolls that each knock starts, which say nothing of the marbles' order or names.
fn courses(run: Run) -> List<(Roll, Roll)> {
  run.knocks.map(knock => (knock.striker_roll, knock.struck_roll))
}

test "a small marble that's tapped between two large ones stops as soon as it would in the open" {
  layout = layout_file.parse("""
    ring 400
    friction 0.005
    shooter taw 0 0 5
    marble left -32.503 0 60
    marble right 32.503 0 60
    out right
    """)
  run = play(layout, vec2(10.0, 0.0))
  expect not run.is_jammed
  expect run.now() <= run.first_rolls[shooter].stop_time()
}
