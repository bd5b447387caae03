import ./layout_file
import ./shared_layouts { edge_ring_with, ring_with }
import ./shot { Shot }

test "a success is told from the aim to where each marble ends" {
  layout = ring_with(
    "marble red 0 0\nmarble blue 90 0\nmarble spare -90 0\nout red\nstay blue\nwobble 0 9"
  )
  expect report(Attempt(layout, Shot { aim: 0, speed: 720 }, :fine)) == [
    "Successful shot.",
    "Aim 0.00°: straight at red.",
    "Strength 0.720 m/s: enough to roll 0.44 m on its own.",
    "Works in 36 of 63 tries (aim off by up to 0°, speed by up to 9%).",
    "1. 0.327 s: taw hits red at 0.527 m/s",
    "taw ends 177 mm inside the line",
    "red ends 5 mm outside the line",
    "blue stays inside, untouched",
  ]
}

test "a failure says which marble spoiled it" {
  lines = report(Attempt(ring_with("marble red 0 0\nout red"), Shot { aim: 0, speed: 707 }, :fine))
  expect lines[0] == "This shot fails."
  expect lines.last() == "red ends on the line (not as asked)"
}

test "left and right are the player's" {
  layout = ring_with("marble red 0 0\nout red")
  expect aim_hint(Attempt(layout, Shot { aim: 100, speed: 900 }, :fine))
    == "3.8 mm right of red's center"
  expect aim_hint(Attempt(layout, Shot { aim: 35900, speed: 900 }, :fine))
    == "3.8 mm left of red's center"
  expect aim_hint(Attempt(layout, Shot { aim: 9000, speed: 900 }, :fine)) == "at no marble in reach"
}

test "a marble that passes a knock on without moving isn't called untouched" {
  layout = ring_with("marble a 0 0\nmarble b 0 16\nmarble c 90 0\nout b\nstay a c\nbounce 1")
  attempt = Attempt(layout, Shot { aim: 0, speed: 1000 }, :fine)
  expect attempt.run.last_rolls[1].resting_place() == layout.marbles[1].start
  expect endings(attempt).map(ending => ending.text) == [
    "taw ends 176 mm inside the line",
    "a ends 192 mm inside the line",
    "b ends 453 mm outside the line",
    "c stays inside, untouched",
  ]
}

test "a chain is told knock by knock, each with its own marbles, time and speed" {
  // Each knock passes on 95% of the speed, and rolling d mm takes 1177.2 d from the speed's square.
  layout = ring_with("marble far 0 100\nmarble near 0 0\nmarble middle 0 50\nout far")
  expect report(Attempt(layout, Shot { aim: 0, speed: 1000 }, :fine))[4..7] == [
    "1. 0.218 s: taw hits near at 0.872 m/s",
    "2. 0.260 s: near hits middle at 0.804 m/s",
    "3. 0.305 s: middle hits far at 0.737 m/s",
  ]
}

test "a shot at a triangle is told the same, whichever of its far corners is listed first" {
  y = 8.0 * F64(3).sqrt()
  (left, right) = ("marble left -8 {y}\n", "marble right 8 {y}\n")
  [one, other] = [left + right, right + left].map(corners => {
    layout = ring_with("marble apex 0 0\n{corners}out left\nstay right")
    report(Attempt(layout, Shot { aim: 0, speed: 1000 }, :fine)).sorted()
  }) else panic("two accounts")

  expect one == other
}

test "a shot from a spot is told as a fixed shooter's would be there, with one more line" {
  rest = "marble red 0 0\nmarble blue 40 -30\nout red\nwobble 4 10"
  (spot, x, y) = each((i32(0), "0.0", "209.0"), (180, "0.0", "-209.0"), (291, "-195.1", "74.9"))
  shot = Shot { aim: (spot + 181) % 360 * 100, speed: each(300, 800) }

  var lines = report(Attempt(edge_ring_with(rest), Shot { ..shot, spot }, :fine))
  expect lines.remove(1) == "Spot {spot}°: set taw down at x {x}, y {y}."
  expect lines
    == report(Attempt(layout_file.parse("ring 400\nshooter taw {x} {y}\n{rest}"), shot, :fine))
}

test "in tenths, only the aim and the strength are told differently" {
  layout = edge_ring_with("marble red 0 0\nout red")
  shot = Shot { spot: 291, aim: 11_200, speed: 2000 }
  var lines = report(Attempt(layout, shot, :fine))
  lines[2] = lines[2].replace("Aim 112.00°", "Aim 112.0°")
  lines[3] = lines[3].replace("Strength 2.000 m/s", "Strength 2.0 m/s")
  expect report(Attempt(layout, shot, :tenths)) == lines
  expect lines[2].starts_with("Aim 112.0°: ") and lines[3].starts_with("Strength 2.0 m/s: ")
}

test "every aim and strength in tenths is printed exactly, with one decimal" {
  layout = ring_with("marble red 0 0\nout red")
  for tenths in 0..3600 {
    shot = Shot { aim: i32(tenths * 10), speed: (tenths % 100 + 1) * 100 }
    attempt = Attempt(layout, shot, :tenths)
    expect bearing(attempt) == "{tenths / 10}.{tenths % 10}°"
    expect strength(attempt) == "{shot.speed / 1000}.{shot.speed / 100 % 10} m/s"
  }
}

test "the count of jams has commas, and isn't given if there are none" {
  shot = Shot { aim: 0, speed: 1000 }
  expect search_summary(Found { shot, successes: 1200, jams: 3400 }, 20_000) == [
    "1,200 of 20,000 sampled shots worked.",
    "Jammed: 3,400 (the same two marbles knocked over 100 times).",
  ]
  expect search_summary(Found { shot, successes: 1, jams: 0 }, 2)
    == ["1 of 2 sampled shots worked."]
}
