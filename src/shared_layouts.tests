// Layouts that several modules' tests share.
import random
import vectors { vec2 }
import ./edge { Arc, spots_in }
import ./layout { Layout, Marble }
import ./layout_file
import ./motion { Vector }
import ./run { Knock, Run }
import ./shot { heading }

// Seven marbles that touch by these figures, though not quite as floats, and a target beyond them.
pub const row_of_seven = """
  ring 400
  shooter taw 0 -220 19
  marble a 0 0 15.9
  marble b 0 15.9 15.9
  marble c 0 31.8 15.9
  marble d 0 47.7 15.9
  marble e 0 63.6 15.9
  marble f 0 79.5 15.9
  marble g 0 95.4 15.9
  marble far 4 180
  out far
  """

// Returns a 400 mm ring with the shooter, taw, just below it, and whatever `lines` adds.
pub fn ring_with(lines: Str) -> Layout {
  layout_file.parse("ring 400\nshooter taw 0 -220\n{lines}") catch mistake {
    panic("{mistake.message}")
  }
}

// The same, but taw may start from any spot in `arcs`.
pub fn edge_ring_with(lines: Str, arcs: [Arc] = []) -> Layout {
  Layout { ..ring_with(lines), allowed_spots: spots_in(arcs) }
}

// The one target spans 0.029 degrees on each side of a bearing that's 0.04 degrees from north.
// `side` is -1 or 1, for a shooter to the left or the right.
pub fn between_two_tenths(side: Int) -> Layout {
  text = "ring 50\nshooter taw {7 * side} -10000 5\nmarble red 0 0 5\nout red\nfriction 0.005"
  layout_file.parse(text) catch mistake { panic("{mistake.message}") }
}

// Returns up to 12 crowded marbles of mixed sizes, many of them touching, on any ground.
pub fn crowd(edit rng: random.Rng) -> Layout {
  var marbles = [Marble { name: "taw", start: vec2(0.0, -150.0) }] + List<Marble>()
  for number in 1..12 {
    radius = if rng.chance(0.5) { 8.0 } else { 2.5 + rng.float() * 27.5 }
    var start = vec2(rng.normal(), rng.normal()) * 30.0
    if number > 1 and rng.chance(0.5) {
      neighbor = marbles[marbles.size - 1]
      start = neighbor.start + start.normalize_or_zero() * (neighbor.radius + radius)
    }

    if marbles.all(other => (other.start - start).length() > other.radius + radius - 1e-10) {
      marbles.push(Marble { name: "m{number}", start, radius })
    }
  }

  on_any_ground(edit rng, marbles)
}

// Returns up to 9 marbles with sizes from `radii`, in rows and racks. Each lies `gap` from an
// earlier one, and the shooter is the first.
pub fn huddle(edit rng: random.Rng, radii: [F64], gap: F64) -> Layout {
  turn = [60.0, 90.0, 180.0][rng.below(3)]
  var marbles = List<Marble>()
  for number in 0..9 {
    radius = radii[rng.below(radii.size)]
    var start = vec2(0.0, 0.0)
    if rng.choice(marbles) is some(neighbor) {
      start = neighbor.start + heading(turn * F64(rng.below(6))) * (neighbor.radius + radius + gap)
    }

    if marbles.all(other => (other.start - start).length() > other.radius + radius - 1e-10) {
      marbles.push(Marble { name: "m{number}", start, radius })
    }
  }

  on_any_ground(edit rng, marbles)
}

// Returns a huddle in which a small marble may be trapped, with little or no room to move.
pub fn tight_huddle(edit rng: random.Rng) -> Layout {
  huddle(edit rng, [2.5, 8.0, 30.0], [0.0, 1e-5, 3e-4, 3e-3][rng.below(4)])
}

// Returns a small marble that touches a large one, straight ahead of a large shooter. Some shots at
// it jam, and some don't.
pub fn squeeze(edit rng: random.Rng) -> Layout {
  small = 4.0 + rng.float() * 4.0
  on_any_ground(edit rng, [
    Marble { name: "taw", start: vec2(0.0, -40.0), radius: 25.0 },
    Marble { name: "pea", start: vec2(0.0, 0.0), radius: small },
    Marble { name: "boulder", start: vec2(0.0, small + 25.0), radius: 25.0, goal: :leave },
  ])
}

// Returns a shot straight at a row of touching marbles. The row lies anywhere on the ground, and
// the layout lists it from near to far.
pub fn shot_at_a_row(edit rng: random.Rng) -> (Layout, Vector) {
  course = Course(edit rng)
  sizes = [[160, 160], [159, 159], [rng.between(100, 250), rng.between(100, 250)]][rng.below(3)]
  var marbles: List<Marble> = [course.marble(-2 * rng.between(300, 3000), 0, 190)], ahead = 0
  for _ in 0..rng.between(2, 7) {
    size = sizes[rng.below(2)]
    marbles.push(course.marble(ahead + size, 0, size))
    ahead += 2 * size
  }

  course.shot(edit rng, marbles)
}

// Returns a shot that passes exactly between two marbles of one size, and reaches both at once.
pub fn dead_heat(edit rng: random.Rng) -> (Layout, Vector) {
  course = Course(edit rng)
  (taw, size) = (rng.between(100, 600), rng.between(50, 600))
  aside = rng.between(size, size + taw - 1)
  course.shot(edit rng, [
    course.marble(-rng.between(1200, 6000), 0, taw),
    course.marble(0, aside, size),
    course.marble(0, -aside, size),
  ])
}

// A line across the ground. Places on it are worked out in whole hundredths of a millimeter, so
// they're exact until they're read as floats, like a layout's figures. `step` is five of those
// long.
type Course { origin: (Int, Int), step: (Int, Int) }

fn Course.new(edit rng: random.Rng) -> Course {
  far = [1000, 20_000, 950_000][rng.below(3)]
  steps = [(0, 5), (5, 0), (0, -5), (-5, 0), (3, 4), (-4, 3), (4, -3), (-3, -4)]
  Course { origin: (rng.between(-far, far), rng.between(-far, far)), step: steps[rng.below(8)] }
}

// `ahead` and `aside` are in steps, and so is the radius.
fn Course.marble(self, ahead: Int, aside: Int, radius: Int) -> Marble {
  x = @origin.0 + ahead * @step.0 + aside * @step.1
  y = @origin.1 + ahead * @step.1 - aside * @step.0
  start = vec2(F64(x) / 100.0, F64(y) / 100.0)
  Marble { name: "at {x},{y}", start, radius: F64(radius) / 20.0 }
}

// The shooter is fast enough to get there on any ground.
fn Course.shot(self, edit rng: random.Rng, take marbles: List<Marble>) -> (Layout, Vector) {
  layout = on_any_ground(edit rng, marbles)
  speed = (2.0 * layout.braking() * 310.0).sqrt() + rng.float() * 7000.0
  (layout, heading(F64(@step.0).atan2(F64(@step.1)).to_degrees()) * speed)
}

// Returns a velocity that's slow enough to leave a huddle together.
pub fn gentle_shot(edit rng: random.Rng) -> Vector {
  degrees = if rng.chance(0.5) { 30.0 * F64(rng.below(12)) } else { rng.float() * 360.0 }
  heading(degrees) * (5.0 + rng.float() * 25.0)
}

// Returns each knock's striker and struck marble.
pub fn pairs(run: Run) -> List<(Int, Int)> {
  run.knocks.map(knock => (knock.striker, knock.struck))
}

// Returns the most knocks that any two marbles have with each other, counted the slow way.
pub fn longest_rattle(knocks: [Knock]) -> Int {
  knocks
      .map(one => knocks.count(other => other.involves(one.striker) and other.involves(one.struck)))
      .max()
    else 0
}

fn on_any_ground(edit rng: random.Rng, take marbles: List<Marble>) -> Layout {
  Layout {
    ring_radius: 140.0,
    marbles,
    friction: [0.005, 0.06, 0.2, 1.0][rng.below(4)],
    bounce: [0.0, 0.5, 0.9, 1.0][rng.below(4)],
  }
}
