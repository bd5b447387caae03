import ./samples { ring_with }

test "only the marble that's named red is red" {
  layout = ring_with("marble first 0 0\nmarble Red 50 0\nout Red")
  expect List.filled_by(3, marble => "{color_of(layout, marble)}")
    == ["#f4f1e8", "#4f9cf5", "#f0544a"]
}

test "text shrinks only if it wouldn't fit" {
  expect size_to_fit("short", 14.0, 100.0) == 14.0
  expect size_to_fit("long".repeat(10), 14.0, 112.0) == 5.0
}

test "the shooter isn't white if another marble is named for that" {
  layout = ring_with("marble white 0 0\nout white")
  expect color_of(layout, shooter) != color_of(layout, 1)
}
