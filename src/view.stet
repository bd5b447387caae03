// The square of ground that the picture shows, and each marble's track across it.
import vectors { vec2 }
import ./edge { exact_center }
import ./layout { Layout, shooter }
import ./motion { Roll, Vector }
import ./run { Run }

// The picture's measurements, in pixels. The legend lies along its bottom.
pub const side = 700.0
pub const legend_height = 34.0
pub const legend_top = side - legend_height

// A trail's arrow has its tip this far from the picture's edge, or from the legend.
pub const arrow_inset = 8.0

// The border in which nothing starts or is knocked. It takes in the legend and the arrows' tips, so
// only a marble's last roll can get to either.
const margin = legend_height + arrow_inset + 16.0

// `scale` is in pixels to the millimeter.
pub data View { center: Vector, scale: F64 }

// Takes in the ring, every allowed spot, every marble's start and every knock. It takes in where a
// marble stops only if that's near the ring, since a hard shot rolls many rings away.
pub fn View.new(layout: Layout, run: Run) -> View {
  var high = vec2(layout.ring_radius, layout.ring_radius)
  var low = -high
  for index, marble in layout.marbles {
    var places = run.rolls_of(index).map(roll => roll.from)
    rest = run.last_rolls[index].resting_place()
    if rest.length() < 1.3 * layout.ring_radius { places.push(rest) }
    if index == shooter and layout.allowed_spots is some(allowed) {
      for spot in allowed { places.push(exact_center(layout, spot)) }
    }

    for place in places {
      low = low.min(place - vec2(marble.radius, marble.radius))
      high = high.max(place + vec2(marble.radius, marble.radius))
    }
  }

  View {
    center: (low + high) * 0.5,
    scale: (side - 2.0 * margin) / (high - low).max_abs_component(),
  }
}

pub fn View.pixel(self, place: Vector) -> Vector {
  offset = (place - @center) * @scale
  vec2(side / 2.0 + offset.x, side / 2.0 - offset.y)
}

// Returns when the roll's center gets `beyond` pixels past the picture's edge, if it ever does.
pub fn View.exit_time(self, roll: Roll, beyond: F64) -> F64? {
  reach = (side / 2.0 + beyond) / @scale
  var distance = F64.infinity()
  for axis in 0..2 {
    pace = roll.heading.component(axis)
    if pace == 0.0 { continue }
    distance = min(distance, (reach.copysign(pace) - (roll.from - @center).component(axis)) / pace)
  }

  roll.time_to_cover(distance)
}

// Returns when the roll's center comes down to `y` pixels from the picture's top, if it ever does.
pub fn View.time_down_to(self, roll: Roll, y: F64) -> F64? {
  if roll.heading.y >= 0.0 { return none }
  roll.time_to_cover((@pixel(roll.from).y - y) / @scale / roll.heading.y)
}

// A marble's rolls, until it stops or is out of sight at `end_time`.
pub data Track { rolls: List<Roll>, end_time: F64 } where not rolls.is_empty()

pub fn View.tracks(self, layout: Layout, run: Run) -> List<Track> {
  List.filled_by(layout.marbles.size, index => {
    last = run.last_rolls[index]

    // A glow and a shadow reach a little past the glass.
    out_of_sight = @exit_time(last, 2.0 * layout.marbles[index].radius * @scale)
    Track { rolls: run.rolls_of(index), end_time: out_of_sight else last.stop_time() }
  })
}

pub fn Track.last_roll(self) -> Roll { @rolls[@rolls.size - 1] }

pub fn Track.moves(self) -> Bool { @end_time > 0.0 }

// Returns the start, the place of each knock, and the end.
pub fn Track.corners(self) -> List<Vector> { @corners_until(@end_time) }

// The same, but the last roll is followed only until `time`.
pub fn Track.corners_until(self, time: F64) -> List<Vector> {
  @rolls.map(roll => roll.from) + [@last_roll().position_at(time)]
}
