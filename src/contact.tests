import random
import vectors { vec2 }
import ./shot { heading }

fn rolling(x: F64, y: F64, speed_x: F64, speed_y: F64) -> Roll {
  Roll(0.0, vec2(x, y), vec2(speed_x, speed_y), 500.0)
}

fn resting(x: F64, y: F64) -> Roll { rolling(x, y, 0.0, 0.0) }

test "a head-on contact comes when the textbook says" {
  // 1000 t - 250 t² = 750 at t = 1.
  time = first_contact(rolling(0.0, 0.0, 1000.0, 0.0), resting(766.0, 0.0), 16.0, 0.0)
  expect time is some(seconds) and seconds.is_near(1.0, 1e-14)
}

test "a marble that stops short touches nothing" {
  shooter = rolling(0.0, 0.0, 1000.0, 0.0)
  expect first_contact(shooter, resting(1016.001, 0.0), 16.0, 0.0) is none
  expect first_contact(shooter, resting(1015.999, 0.0), 16.0, 0.0) is not none
}

test "the thinnest clip is found at any speed" {
  shooter = rolling(0.0, 0.0, each(1e3, 1e4, 1e5, 1e6), 0.0)
  expect first_contact(shooter, resting(500.0, 15.9999), 16.0, 0.0) is not none
  expect first_contact(shooter, resting(500.0, 16.0), 16.0, 0.0) is none
}

test "touching marbles meet at once if they close, and not if they part" {
  expect first_contact(rolling(0.0, 0.0, 100.0, 0.0), resting(16.0, 0.0), 16.0, 0.0) == 0.0
  expect first_contact(rolling(0.0, 0.0, -100.0, 0.0), resting(16.0, 0.0), 16.0, 0.0) is none
  expect first_contact(rolling(0.0, 0.0, 0.0, 100.0), resting(16.0, 0.0), 16.0, 0.0) is none
}

test "a marble is hit where it stopped" {
  // The second stops at x = 210 after 0.2 s.
  ahead = rolling(200.0, 0.0, 100.0, 0.0)
  shooter = rolling(0.0, 0.0, 500.0, 0.0)
  time = first_contact(shooter, ahead, 16.0, 0.0) else panic("they meet")
  expect shooter.position_at(time).x.is_near(194.0, 1e-9)
}

test "a contact is where small time steps first see one" (seed: u32) {
  var rng = random.new(seed)
  for _ in 0..20 {
    first = rolling(0.0, 0.0, rng.normal() * 200.0, rng.normal() * 200.0)
    second = rolling(17.0 + rng.float() * 30.0, 0.0, rng.normal() * 200.0, rng.normal() * 200.0)
    contact = first_contact(first, second, 16.0, 0.0)
    if contact is some(time) {
      expect (first.position_at(time) - second.position_at(time)).length().is_near(16.0, 1e-9)
    }

    end = contact else max(first.stop_time(), second.stop_time())
    for step in 0..=500 {
      time = end * F64(step) / 500.0
      expect (first.position_at(time) - second.position_at(time)).length() > 15.99999
    }
  }
}

// Random pairs seldom come within a hair of each other, so these are built to. They set off at
// different times, and one may have stopped before the other gets there.
test "two marbles that would pass a hair too close are stopped before they overlap" (seed: u32) {
  var rng = random.new(seed)
  for _ in 0..20 {
    (reach, braking) = (5.0 + rng.float() * 55.0, [49.05, 588.6, 9810.0][rng.below(3)])
    first = random_roll(edit rng, 0.0, braking)
    aimed = random_roll(edit rng, rng.float() * 2.0 * first.stop_time(), braking)
    passing = aimed.start_time + rng.float() * (aimed.stop_time() - aimed.start_time)
    side =
      (aimed.velocity_at(passing) - first.velocity_at(passing)).normalize_or_zero().perpendicular()
    place = first.position_at(passing) + side * (reach - 1e-5)
    second = Roll { ..aimed, from: place - aimed.position_at(passing) }
    now = second.start_time
    if (first.position_at(now) - second.from).length() < reach { continue }

    for (a, b) in [(first, second), (second, first)] {
      time = first_contact(a, b, reach, now) else panic("they meet")
      expect now <= time <= passing
      expect (a.position_at(time) - b.position_at(time)).length().is_near(reach, 2e-6)
    }
  }
}

fn random_roll(edit rng: random.Rng, start_time: F64, braking: F64) -> Roll {
  speed = 10.0 * F64(2000).pow(rng.float())
  Roll(start_time, vec2(0.0, 0.0), heading(rng.float() * 360.0) * speed, braking)
}
