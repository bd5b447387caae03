import random
import ./shared_layouts { ring_with }

test "only the marble that's named red is red" {
  layout = ring_with("marble first 0 0\nmarble Red 50 0\nout Red")
  expect List.filled_by(3, marble => "{color_of(layout, marble)}")
    == ["#f4f1e8", "#4f9cf5", "#f0544a"]
}

test "text shrinks only if it wouldn't fit" {
  expect size_to_fit("short", 14.0, 100.0) == 14.0
  expect size_to_fit("long".repeat(10), 14.0, 112.0) == 5.0
}

test "the shooter isn't white if another marble is named for that" {
  layout = ring_with("marble white 0 0\nout white")
  expect color_of(layout, shooter) != color_of(layout, 1)
}

test "a color belongs to the marble that's named for it, and no other" (seed: u32) {
  var rng = random.new(seed), lines = "marble plain 0 -100\nout plain\n"
  share = rng.float()
  for i, glass in Glass.all {
    name = if rng.chance(share) { "{glass.name}" } else { "m{i}" }
    lines.add("marble {name} {20 * i} 0\n")
  }

  layout = ring_with(lines)
  colors = List.filled_by(layout.marbles.size, marble => "{color_of(layout, marble)}")
  for i, marble in layout.marbles {
    glass = Glass.from_name(marble.name) else continue
    expect colors[i] == glass.color and colors.count(color => color == glass.color) == 1
  }
}

// The names as README.md lists them, and the colors that any other marble is handed, in turn.
const color_names = "red blue green yellow violet orange teal pink lime brown purple gray grey black white gold silver"
const handed_out = "#f0544a #4f9cf5 #52c56f #f5d442 #b083f0 #f79a3e #3cc9c0 #f58fc2 #b5dd4c #b98558"

fn colors_of(names: [Text]) -> List<Text> {
  lines = List.filled_by(names.size, i => "marble {names[i]} {17 * i - 190} 0\n")
  layout = ring_with("{lines.join("")}out {names[0]}")
  List.filled_by(names.size, i => "{color_of(layout, i + 1)}")
}

test "each listed name has one color, wherever it comes, and only gray and grey share" (seed: u32) {
  var rng = random.new(seed)
  var names = color_names.words().map(word => "{word}") + ["plain", "golden", "greyish"]
  rng.shuffle(edit names)
  colors = colors_of(names.map(name => if rng.chance(0.5) { name.upper_ascii() } else { name }))
  for i, name in names {
    if not color_names.words().has(name) { continue }
    expect colors[i] == colors_of([name])[0]
    expect colors.count(color => color == colors[i]) == if name is "gray" | "grey" { 2 } else { 1 }
  }
}

test "other names are handed the ten bright colors in turn" {
  expect colors_of(List.filled_by(20, i => "m{i}")).join(" ") == "{handed_out} {handed_out}"
}
