import random
import ./motion { Vector }
import ./physics { play }
import ./shared_layouts { crowd, gentle_shot, longest_rattle, ring_with, tight_huddle }
import ./shot { heading }

fn with_knocks(run: Run, knocks: [Knock]) -> Run {
  var changed = Run(run.first_rolls)
  for knock in knocks {
    if not (knock.time >= changed.now()) { panic("the knocks are in order") }
    if knock.striker == knock.struck or changed.is_jammed { panic("the knock can be recorded") }
    changed.record(knock)
  }

  changed
}

test "a run fails if a marble passes through another, even by a hair at great speed" {
  layout = ring_with("marble red {each(0.0, 15.99)} 0\nout red")
  run = play(layout, vec2(0.0, each(600.0, 1e5)))
  expect is_sound(layout, run)
  expect not is_sound(layout, with_knocks(run, []))
}

test "a run fails if two marbles overlap by just over a thousandth of a millimeter" {
  layout = ring_with("marble red 15.9989 0\nout red")
  expect not is_sound(layout, with_knocks(play(layout, vec2(0.0, 1500.0)), []))
}

test "a run fails if a knock is repeated, left out or made up" {
  layout = ring_with("marble a 3 0\nmarble b 20 100\nout b")
  run = play(layout, vec2(0.0, 1500.0))
  [first, second] = run.knocks else panic("two knocks")
  expect is_sound(layout, with_knocks(run, [first, second]))
  expect not is_sound(layout, with_knocks(run, [first, first, second]))
  expect not is_sound(layout, with_knocks(run, [first, second, second]))
  expect not is_sound(layout, with_knocks(run, [first]))
  expect not is_sound(layout, with_knocks(run, [second]))
  expect not is_sound(layout, with_knocks(run, [Knock { ..first, struck: 2 }, second]))
}

test "a run fails if a marble passes through another on its way to a real knock" {
  // This run was played with the bystander out of the way.
  run = play(ring_with("marble red 0 0\nmarble bystander 90 -100\nout red"), vec2(0.0, 1500.0))
  [knock] = run.knocks else panic("one knock")
  blocked = ring_with("marble red 0 0\nmarble bystander 15.99 -100\nout red")
  swapped = Knock {
    ..knock,
    striker: knock.struck,
    struck: knock.striker,
    striker_roll: knock.struck_roll,
    struck_roll: knock.striker_roll,
  }

  start = Run(play(blocked, vec2(0.0, 1500.0)).first_rolls)
  expect not is_sound(blocked, with_knocks(start, [each(knock, swapped)]))
}

test "a run fails unless it starts from the layout, with only the shooter moving" {
  layout = ring_with("marble red 50 0\nout red")
  var rolls = copy play(layout, vec2(0.0, 100.0)).first_rolls
  expect is_sound(layout, Run(rolls))
  expect not is_sound(layout, Run(rolls[..1]))

  rolls[1] = each(
    Roll(0.0, vec2(300.0, 0.0), vec2(0.0, 0.0), layout.braking()),
    Roll(0.0, vec2(50.0, 0.0), vec2(900.0, 0.0), layout.braking()),
    Roll(9.0, vec2(50.0, 0.0), vec2(0.0, 0.0), layout.braking()),
  )
  expect not is_sound(layout, Run(rolls))
}

test "a run fails if a knock is made up between touching marbles that lie still" {
  layout = ring_with("marble a 50 0\nmarble b 66 0\nout b")
  run = play(layout, vec2(0.0, 100.0))
  speed = each(0.0, 500.0)
  knock = Knock {
    time: 0.1,
    striker: 1,
    struck: 2,
    closing_speed: 0.0,
    striker_roll: Roll(0.1, vec2(50.0, 0.0), vec2(0.0, 0.0), layout.braking()),
    struck_roll: Roll(0.1, vec2(66.0, 0.0), vec2(speed, 0.0), layout.braking()),
  }

  expect not is_sound(layout, with_knocks(run, [knock]))
}

test "a run fails if a knock leaves its marbles together, since it could then be repeated" {
  layout = ring_with("marble red 0 0\nout red")
  run = play(layout, vec2(0.0, 1500.0))
  [knock] = run.knocks else panic("one knock")
  stuck = Knock {
    ..knock,
    striker_roll: Roll { ..knock.struck_roll, from: knock.striker_roll.from },
  }

  expect not is_sound(layout, with_knocks(run, List.filled(each(1, 2), stuck)))
}

test "a run fails if a knock is repeated, however gentle it was" {
  // The shooter would stop this far past the place where they touch.
  layout = ring_with("marble red 0 0\nout red\nfriction 0.005")
  speed = (2.0 * layout.braking() * (204.0 + each(1e-5, 1e-3, 0.1))).sqrt()
  run = play(layout, vec2(0.0, speed))
  [knock] = run.knocks else panic("one knock")
  expect is_sound(layout, run)

  again = Knock { ..knock, closing_speed: each(1.0, -1.0) * knock.closing_speed }
  expect not is_sound(layout, with_knocks(run, [knock, again]))
}

test "a run fails if a knock has the wrong closing speed, or moves a marble or the clock" {
  layout = ring_with("marble red 0 0\nout red")
  run = play(layout, vec2(0.0, 1500.0))
  [knock] = run.knocks else panic("one knock")
  changed = each(
    Knock { ..knock, closing_speed: knock.closing_speed + 0.5 },
    Knock { ..knock, struck_roll: Roll { ..knock.struck_roll, from: vec2(0.0, 0.01) } },
    Knock { ..knock, striker_roll: Roll { ..knock.striker_roll, from: vec2(0.0, -16.01) } },
    Knock { ..knock, striker_roll: Roll { ..knock.striker_roll, start_time: knock.time + 0.01 } },
  )
  expect not is_sound(layout, with_knocks(run, [changed]))
}

test "two rolls are found apart just when small time steps find them so" (seed: u32) {
  var rng = random.new(seed)
  first = Roll(0.0, vec2(0.0, 0.0), vec2(rng.normal(), rng.normal()) * 100.0, 500.0)
  second = Roll(0.0, vec2(40.0, 0.0), vec2(rng.normal(), rng.normal()) * 100.0, 500.0)
  end = max(first.stop_time(), second.stop_time())
  var nearest = F64.infinity()
  for step in 0..=2000 {
    time = end * F64(step) / 2000.0
    nearest = min(nearest, (first.position_at(time) - second.position_at(time)).length())
  }

  unseen = (first.speed + second.speed) * end / 4000.0  // How far they can close in half a step.
  expect not stay_apart(first, second, nearest + 1e-9, 0.0, end)
  expect stay_apart(first, second, nearest - unseen - tolerance, 0.0, end)
}

// A shot that jams is cut short, so it can only be followed as far as its last knock.
fn check_shot(layout: Layout, velocity: Vector) {
  run = play(layout, velocity)
  if longest_rattle(run.knocks) <= 100 {
    expect is_sound(layout, run)
    return
  }

  var rolls = copy run.first_rolls
  for knock in run.knocks {
    expect is_real(layout, rolls, knock)
    expect stays_clear(layout, rolls, knock.striker, knock.time)
    expect stays_clear(layout, rolls, knock.struck, knock.time)
    (rolls[knock.striker], rolls[knock.struck]) = (knock.striker_roll, knock.struck_roll)
  }
}

test "every shot into a crowd is sound" (seed: u32) {
  var rng = random.new(seed)
  layout = crowd(edit rng)
  for speed in [300.0, 1000.0, 3000.0, 15000.0] {
    check_shot(layout, heading(rng.normal() * 8.0) * speed)
  }
}

test "every gentle shot in a tight huddle is sound" (seed: u32) {
  var rng = random.new(seed)
  layout = tight_huddle(edit rng)
  check_shot(layout, gentle_shot(edit rng))
}

// Rounding is worst far from the center, and a misjudged try can be twice the fastest speed.
test "a shot into a crowd is sound from one edge of the ground to the other" (seed: u32) {
  var rng = random.new(seed)
  var layout = crowd(edit rng)
  for edit marble in layout.marbles { marble.start = marble.start + vec2(9800.0, 9800.0) }
  layout.marbles[shooter].start = vec2(9800.0, -10000.0)
  check_shot(layout, heading(rng.normal() * 0.05) * 20000.0)
}

test "a shot into a packed rack is sound, even with no bounce" {
  var lines = "out m0_0\nbounce {each(0.0, 0.3, 0.9, 1.0)}\n"
  for row in 0..5 {
    for column in 0..=row {
      x = 16.0 * F64(column) - 8.0 * F64(row)
      lines.add("marble m{row}_{column} {x} {8.0 * F64(3).sqrt() * F64(row)}\n")
    }
  }

  layout = ring_with(lines)
  run = play(layout, heading(each(0.0, 0.01, 2.0)) * 10000.0)
  expect run.knocks.size > 5 and is_sound(layout, run)
}
