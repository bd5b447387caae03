import random
import ./samples { ring_with }

test "only the marble that's named red is red" {
  layout = ring_with("marble first 0 0\nmarble Red 50 0\nout Red")
  expect List.filled_by(3, marble => "{color_of(layout, marble)}")
    == ["#f4f1e8", "#4f9cf5", "#f0544a"]
}

test "text shrinks only if it wouldn't fit" {
  expect size_to_fit("short", 14.0, 100.0) == 14.0
  expect size_to_fit("long".repeat(10), 14.0, 112.0) == 5.0
}

test "the shooter isn't white if another marble is named for that" {
  layout = ring_with("marble white 0 0\nout white")
  expect color_of(layout, shooter) != color_of(layout, 1)
}

test "a color belongs to the marble that's named for it, and no other" (seed: u32) {
  var rng = random.new(seed), lines = "marble plain 0 -100\nout plain\n"
  share = rng.float()
  for i, glass in Glass.all {
    name = if rng.chance(share) { "{glass.name}" } else { "m{i}" }
    lines.add("marble {name} {20 * i} 0\n")
  }

  layout = ring_with(lines)
  colors = List.filled_by(layout.marbles.size, marble => "{color_of(layout, marble)}")
  for i, marble in layout.marbles {
    glass = Glass.from_name(marble.name) else continue
    expect colors[i] == glass.color and colors.count(color => color == glass.color) == 1
  }
}

test "grey is gray, and gold and silver aren't handed a color" {
  layout = ring_with("marble grey 0 0\nmarble gold 30 0\nmarble silver 60 0\nout grey")
  expect color_of(layout, 1) == Glass.gray.color
  expect color_of(layout, 2) != Glass.blue.color and color_of(layout, 3) != Glass.green.color
}
