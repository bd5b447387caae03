import random

const smallest = "ring 400\nshooter taw 0 -220\nmarble red 10 20\nout red\n"

test "reads every kind of line, in any order" {
  text = """
    # For the spring meeting.
    stay taw blue
    out red  # the hard one
    title Card #7:  the cut
    marble red 10 -20.5
    marble blue 50 0 25
    marble spare 0 90

    shooter taw 0 -220 19
    ring 400
    friction 0.1
    bounce 0.8
    speed 0.5 1.25
    wobble 2 5
    """
  expect parse(text) == Layout {
    title: "Card #7: the cut",
    ring_radius: 200.0,
    marbles: [
      Marble { name: "taw", start: vec2(0.0, -220.0), radius: 9.5, goal: :stay },
      Marble { name: "red", start: vec2(10.0, -20.5), radius: 8.0, goal: :leave },
      Marble { name: "blue", start: vec2(50.0, 0.0), radius: 12.5, goal: :stay },
      Marble { name: "spare", start: vec2(0.0, 90.0), radius: 8.0, goal: :free },
    ],
    friction: 0.1,
    bounce: 0.8,
    slowest: 500,
    fastest: 1250,
    aim_wobble: 2.0,
    speed_wobble: 5.0,
  }
}

// The verdict is only as good as the goals, so a goal that's dropped would make a false success.
test "each marble keeps its place, its size and its goal" (goals: [Goal; 6], seed: u32) {
  var rng = random.new(seed), marbles = List<Marble>()
  var lines: List<Text> = ["ring 2000", "marble target 0 -90", "out target"]
  for i, goal in goals {
    start = vec2(70.0 * F64(i), rng.float() * 100.0)
    marble = Marble { name: "m{i}", start, radius: 2.5 + rng.float() * 27.5, goal }
    keyword = if i == shooter { "shooter" } else { "marble" }
    lines.push("{keyword} {marble.name} {start.x} {start.y} {2.0 * marble.radius}")
    marbles.push(marble)
  }

  for (keyword, goal) in [("out", Goal.leave), ("stay", Goal.stay)] {
    names = marbles.filter(marble => marble.goal == goal).map(marble => marble.name)
    for some_names in names.chunks(2) { lines.push("{keyword} {some_names.join(" ")}") }
  }

  rng.shuffle(edit lines)
  layout = parse(lines.join("\n"))
  expect layout.marbles[shooter] == marbles[shooter]
  expect layout.marbles.sorted_by(marble => marble.name[..])[..6] == marbles
}

test "marbles may touch" {
  expect parse(smallest + "marble blue 19.6 32.8").marbles.size == 3
}

test "a file from Windows reads the same" {
  expect parse("\u{feff}" + smallest.replace("\n", "\r\n")) == parse(smallest)
}

test "a mistake is reported with its line" {
  (line, message) = each(
    ("marble blue 25.9 20", "blue overlaps red"),
    ("marble red 90 0", "two marbles are named red"),
    ("marble blue 1", "expected: marble NAME X Y [SIZE]"),
    ("marble blue 90 0 16 1", "expected: marble NAME X Y [SIZE]"),
    ("marble blue nan 0", "a position in mm must be a number from -10000 to 10000, not nan"),
    ("friction 0", "friction must be a number from 0.005 to 1, not 0"),
    ("speed 2 1", "the slowest speed must come first"),
    ("stay red", "red can't both go out and stay"),
    ("stay blue", "no marble is named blue"),
    ("arc 10 20", "an arc needs: shooter NAME edge [SIZE]"),
    ("marble blue edge", "expected: marble NAME X Y [SIZE]"),
    ("out", "expected: out NAME..."),
    ("ring 300", "there can be only one ring line"),
    ("out far\nmarble far 300 0", "far is already outside the ring"),
    (
      "spin 3",
      "spin isn't one of: title, ring, shooter, marble, out, stay, friction, bounce, speed, wobble, arc",
    ),
  )
  expect mistake_in(smallest + line) == Mistake { line: 5, message }
}

const from_the_edge = "ring 400\nshooter taw edge\nmarble red 0 0\nout red\n"

test "an edge shooter has a size and any goal, and is allowed the spots of its arcs" {
  expect parse(from_the_edge).allowed_spots == spots_in([])
  expect parse(from_the_edge).marbles[shooter].radius == 8.0

  layout = parse("arc 358 1\n" + from_the_edge.replace("edge", "edge 19") + "arc 1 2\nstay taw")
  expect layout.allowed_spots == [0, 1, 2, 358, 359]
  expect layout.marbles[shooter].radius == 9.5 and layout.marbles[shooter].goal is :stay
}

test "a fixed shooter may be named edge" {
  expect parse(smallest.replace("taw", "edge")).allowed_spots is none
}

test "a mistake in an edge layout is reported with its line" {
  for (line, message) in [
    ("arc 10", "expected: arc FROM TO"),
    ("arc 10 20 30", "expected: arc FROM TO"),
    ("marble taw 90 0", "two marbles are named taw"),
    ("marble blue 5 5", "blue overlaps red"),
  ] {
    expect mistake_in(from_the_edge + line) == Mistake { line: 5, message }
  }

  for word in ["360", "-1", "1.5", "90.0", "top", "4294967296"] {
    message = "an arc's end must be a whole number from 0 to 359, not {word}"
    expect mistake_in(from_the_edge + "arc {word} 0") == Mistake { line: 5, message }
    expect mistake_in(from_the_edge + "arc 0 {word}") == Mistake { line: 5, message }
  }

  for words in ["edge 4", "edge 19 19"] {
    expect mistake_in(from_the_edge.replace("edge", words))?.line == 2
  }
}

test "a layout needs a ring, a shooter and a target" {
  expect mistake_in("") == Mistake { message: "this line is missing: ring DIAMETER" }
  expect mistake_in("ring 400") == Mistake {
    message: "this line is missing: shooter NAME X Y [SIZE], or shooter NAME edge [SIZE]",
  }

  expect mistake_in("ring 400\nshooter taw 0 0\nout taw")
    == Mistake { message: "name a marble other than the shooter to knock out, with: out NAME" }
}

test "a damaged layout is read or refused, and never panics" (position: u8, byte: u8) {
  start = each(smallest + "", from_the_edge + "arc 350 10\n")
  var bytes = copy (start + "speed 1 2\nwobble 1 2\nstay taw").bytes
  bytes[Int(position) % bytes.size] = byte
  _ = parse(bytes.utf8_lossy()) catch _ { return }
}

fn mistake_in(text: Str) -> Mistake? {
  _ = parse(text) catch mistake { return mistake }
  none
}

const numbers: List<Text> = ["30", "45.5", "+59", "2.5e1", "050", "40."]

test "a shooter or a marble with its name left out is never read as another" (seed: u32) {
  var rng = random.new(seed)
  (x, y) = (rng.between(-200, 200), rng.float() * 200.0 + 100.0)
  for first in numbers + ["{x}", "{F64(x) / 10.0}"] {
    for rest in ["{y}", "{y} {numbers[rng.below(numbers.size)]}", "{y}\t19  # by the wall"] {
      _ = parse(smallest + "marble named {first} {rest}")
      expect mistake_in(smallest + "marble {first} {rest}")?.line == 5
      expect mistake_in(smallest.replace("taw 0 -220", "{first} {rest}"))?.line == 2
    }
  }

  for rest in ["edge", "edge 19"] {
    expect mistake_in(smallest.replace("taw 0 -220", rest))?.line == 2
  }
}

test "a number is a name if the line has its size or is on the edge, and a word always is" {
  for name in numbers {
    expect parse(smallest + "marble {name} 0 60 16").marbles[2].name == name
    for rest in ["0 -220 19", "edge", "edge 19"] {
      expect parse(smallest.replace("taw 0 -220", "{name} {rest}")).marbles[shooter].name == name
    }
  }

  for name in ["3rd", "1-2", "-", "e1", "nan", "inf"] {
    expect parse(smallest + "marble {name} 0 60").marbles[2].name == name
  }
}
