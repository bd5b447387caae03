import random
import ./layout_file
import ./shared_layouts { edge_ring_with, ring_with }

fn start_on(layout: Layout, spot: Spot) -> Vector { set_down(layout, spot).marbles[shooter].start }

test "spots go clockwise from the top, 1 mm clear of the chalk" {
  layout = edge_ring_with("marble red 0 0\nout red")
  expect start_on(layout, 0) == vec2(0.0, 209.0) and start_on(layout, 90) == vec2(209.0, 0.0)
  expect start_on(layout, 355) == vec2(-18.2, 208.2)
  expect start_on(layout, 180).x.to_fixed(1) == "0.0"
  expect start_on(layout, 270).y.to_fixed(1) == "0.0"
}

test "arcs include both ends, may pass the top, and add up" {
  expect spots_in([Arc { from: 358, to: 1 }]) == [0, 1, 358, 359]
  expect spots_in([Arc { from: 90, to: 90 }]) == [90]
  expect spots_in([Arc { from: 6, to: 8 }, Arc { from: 5, to: 7 }]) == [5, 6, 7, 8]
  expect spots_in([]).size == 360 and spots_in([Arc { from: 10, to: 9 }]).size == 360
}

test "arcs allow the spots that a walk along each one passes" (three: [Arc; 3]) {
  arcs = three[..each(1..4)]
  var passed = Set<Int>()
  for walked in arcs {
    var spot: Int = walked.from
    passed.add(spot)
    while spot != walked.to {
      spot = (spot + 1) % 360
      passed.add(spot)
    }
  }

  expect spots_in(arcs).map(spot => Int(spot)) == passed.keys().sorted()
}

test "a spot is open if the shooter only touches a marble there, and not if it overlaps one" {
  arcs = [Arc { from: 269, to: 271 }]
  expect open_spots(edge_ring_with("marble red -193 0\nout red", arcs)) == [269, 270, 271]
  expect open_spots(edge_ring_with("marble red -193.1 0\nout red", arcs)) == [269, 271]
}

test "a fixed shooter has only its own place, and an edge shooter only its spots" {
  fixed = ring_with("marble red 0 0\nout red")
  expect open_spots(fixed) == [none] and set_down(fixed, none) == fixed and not is_open(fixed, 0)

  layout = edge_ring_with("marble red 0 0\nout red", [Arc { from: 5, to: 6 }])
  expect is_open(layout, 6) and not is_open(layout, 7) and not is_open(layout, none)
}

test "a spot is open just if a layout could fix the shooter at its printed x and y" (seed: u32) {
  var rng = random.new(seed)
  diameter = [50.0, 10000.0, 50.0 + rng.float() * 950.0][rng.below(3)]
  size = [5.0, 60.0, 5.0 + rng.float() * 55.0][rng.below(3)]
  post = heading(rng.float() * 360.0) * (diameter / 2.0 + rng.float() * 40.0)
  rest = "ring {diameter}\nmarble red 0 0 5\nmarble post {post.x} {post.y} 30\nout red"
  layout = Layout {
    ..layout_file.parse("shooter taw 9000 9000 {size}\n{rest}"),
    allowed_spots: spots_in([]),
  }

  open = open_spots(layout)
  for spot in i32(0)..360 {
    start = shooter_on(layout, spot).start
    expect (start.length() - (diameter + size) / 2.0 - 1.0).abs() < 0.071

    line = "shooter taw {start.x.to_fixed(1)} {start.y.to_fixed(1)} {size}"
    fixed = layout_file.parse("{line}\n{rest}") catch mistake {
      expect mistake.message == "post overlaps taw" and not open.has(spot)
      continue
    }

    expect open.has(spot) and set_down(layout, spot).marbles == fixed.marbles
  }
}
