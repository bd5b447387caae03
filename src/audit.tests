import random
import ./physics { play }
import ./samples { crowd, ring_with }
import ./shot { heading }

fn with_knocks(run: Run, knocks: [Knock]) -> Run {
  var changed = Run(run.first_rolls)
  for knock in knocks {
    if not (knock.time >= changed.now()) { panic("the knocks are in order") }
    changed.record(knock)
  }

  changed
}

test "a run fails if a marble passes through another, even by a hair at great speed" {
  layout = ring_with("marble red {each(0.0, 15.99)} 0\nout red")
  run = play(layout, vec2(0.0, each(600.0, 1e5)))
  expect is_sound(layout, run)
  expect not is_sound(layout, with_knocks(run, []))
}

test "a run fails if a knock is repeated, left out or made up" {
  layout = ring_with("marble a 3 0\nmarble b 20 100\nout b")
  run = play(layout, vec2(0.0, 1500.0))
  [first, second] = run.knocks else panic("two knocks")
  expect is_sound(layout, with_knocks(run, [first, second]))
  expect not is_sound(layout, with_knocks(run, [first, first, second]))
  expect not is_sound(layout, with_knocks(run, [first, second, second]))
  expect not is_sound(layout, with_knocks(run, [first]))
  expect not is_sound(layout, with_knocks(run, [second]))
  expect not is_sound(layout, with_knocks(run, [Knock { ..first, struck: 2 }, second]))
}

test "every shot into a crowd is sound" (seed: u32) {
  var rng = random.new(seed)
  layout = crowd(edit rng)
  for speed in [300.0, 1000.0, 3000.0, 15000.0] {
    expect is_sound(layout, play(layout, heading(rng.normal() * 8.0) * speed))
  }
}

test "a shot into a packed rack is sound, even with no bounce" {
  var lines = "out m0_0\nbounce {each(0.0, 0.3, 0.9, 1.0)}\n"
  for row in 0..5 {
    for column in 0..=row {
      x = 16.0 * F64(column) - 8.0 * F64(row)
      lines.add("marble m{row}_{column} {x} {8.0 * F64(3).sqrt() * F64(row)}\n")
    }
  }

  layout = ring_with(lines)
  run = play(layout, heading(each(0.0, 0.01, 2.0)) * 10000.0)
  expect run.knocks.size > 5 and is_sound(layout, run)
}
