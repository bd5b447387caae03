// What the enthusiast sets up: the ring, the marbles, the ground and the player's hand.
import ./motion { Vector }

const gravity = 9810.0

// In millimeters a second.
pub type Speed = Int where 10 <= it <= 10_000

// A place on the ring's edge, in degrees clockwise from the top.
pub type Spot = i32 where 0 <= it <= 359

pub fn parse_spot(word: Str) -> Spot? { Spot.of(try word.to_int()) }

pub type Goal = leave | stay | free

// The ring's center is at (0, 0), with x to the right and y up the card.
pub data Marble { name: Text, start: Vector, radius: F64 = 8.0, goal: Goal = :free }
  where 2.5 <= radius <= 30.0

// The shooter's position in a layout's marbles.
pub const shooter = 0

pub data Layout {
  title: Text = "Trick shot",
  ring_radius: F64,
  marbles: List<Marble>,
  friction: F64 = 0.06,  // Rolling resistance, as a share of gravity.
  bounce: F64 = 0.9,     // The share of their closing speed at which two marbles part.
  slowest: Speed = 200,
  fastest: Speed = 2500,
  aim_wobble: F64 = 0.5,     // How many degrees the player's aim may be off, either way.
  speed_wobble: F64 = 10.0,  // The same for the speed, in percent.

  // The spots that an edge shooter is allowed, or none for a fixed shooter. An edge shooter's
  // `start` means nothing until `edge.set_down` has put it on one of them.
  allowed_spots: List<Spot>? = none,
} where marbles.size > shooter, 25.0 <= ring_radius <= 5000.0, slowest <= fastest

// False for an edge shooter, which has no place of its own.
pub fn Layout.is_fixed(self, marble: Int) -> Bool { marble != shooter or @allowed_spots is none }

pub fn Layout.braking(self) -> F64 { @friction * gravity }

// All marbles are of the same glass, and only the ratio of two masses matters.
pub fn Marble.mass(self) -> F64 { @radius * @radius * @radius }

// Marbles that were meant to touch may overlap by this much once their positions are floats.
const rounding = 1e-9

pub fn Marble.overlaps(self, other: Marble) -> Bool {
  (@start - other.start).length() < @radius + other.radius - rounding
}

pub type Place = inside | on_the_line | outside

// A marble is inside or outside only if all of it is.
pub fn place_of(center: Vector, radius: F64, ring_radius: F64) -> Place {
  distance = center.length()
  if distance > ring_radius + radius {
    :outside
  } else if distance < ring_radius - radius {
    :inside
  } else {
    :on_the_line
  }
}

test "a marble that touches the chalk is neither inside nor outside" {
  expect place_of(Vector { x: 0.0, y: -91.9 }, 8.0, 100.0) == :inside
  expect place_of(Vector { x: each(92.0, 100.0, 108.0), y: 0.0 }, 8.0, 100.0) == :on_the_line
  expect place_of(Vector { x: -108.1, y: 0.0 }, 8.0, 100.0) == :outside
}
