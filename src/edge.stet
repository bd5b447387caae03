// The spots round the ring from which an edge shooter may start. Where a spot is optional, none
// stands for the place of a fixed shooter.
import vectors { vec2 }
import ./layout { Layout, Marble, Spot, place_of, shooter }
import ./motion { Vector }
import ./shot { heading }

// Between the shooter and the chalk, in millimeters.
const clearance = 1.0

// The spots from `from` clockwise to `to`, both included.
pub data Arc { from: Spot, to: Spot }

fn Arc.has(self, spot: Spot) -> Bool {
  if @from <= @to { @from <= spot <= @to } else { spot >= @from or spot <= @to }
}

// True if a walk clockwise from the arc's start gets to the spot no later than to the arc's end.
spec fn is_on_the_way(arc: Arc, spot: Int) -> Bool {
  (spot - arc.from).floor_mod(360) <= (arc.to - arc.from).floor_mod(360)
}

// Returns each spot once, in order. With no arcs, all are allowed.
pub fn spots_in(arcs: [Arc]) -> List<Spot> {
  claim every spot: Spot {
    result.has(spot) == (arcs.is_empty() or any arc in arcs { is_on_the_way(arc, spot) })
  }

  claim every i in 1..result.size { result[i - 1] < result[i] }

  var spots = List<Spot>()
  for spot in i32(0)..360 {
    if arcs.is_empty() or arcs.any(arc => arc.has(spot)) { spots.push(spot) }
  }

  spots
}

// Returns where the shooter's center would be on this spot, if it weren't rounded.
pub fn exact_center(layout: Layout, spot: Spot) -> Vector {
  heading(F64(spot)) * (layout.ring_radius + layout.marbles[shooter].radius + clearance)
}

// Returns the very float that a layout gets from this length, printed with one decimal. Going by
// way of an integer leaves no -0.0.
fn to_a_tenth(length: F64) -> F64 {
  F64((length * 10.0).round().to_int() else panic("a ring's size is limited")) / 10.0
}

fn shooter_on(layout: Layout, spot: Spot) -> Marble {
  center = exact_center(layout, spot)
  Marble { ..layout.marbles[shooter], start: vec2(to_a_tenth(center.x), to_a_tenth(center.y)) }
}

// Returns the marbles that the shooter would overlap on this spot.
pub fn marbles_on(layout: Layout, spot: Spot) -> List<Marble> {
  hand = shooter_on(layout, spot)
  layout.marbles[shooter + 1..].filter(marble => hand.overlaps(marble))
}

pub fn is_open(layout: Layout, spot: Spot?) -> Bool {
  claim if spot is some(degrees) {
    result
      == (layout.allowed_spots is some(allowed)
        and allowed.has(degrees)
        and every i in shooter + 1..layout.marbles.size {
          not shooter_on(layout, degrees).overlaps(layout.marbles[i])
        })
  }

  degrees = spot else return layout.is_fixed(shooter)
  layout.allowed_spots is some(allowed)
    and allowed.has(degrees)
    and marbles_on(layout, degrees).is_empty()
}

pub fn open_spots(layout: Layout) -> List<Spot?> {
  claim every spot: Spot? { result.has(spot) == is_open(layout, spot) }

  allowed = layout.allowed_spots else return [none]
  var spots = List<Spot?>()
  for spot in allowed {
    if is_open(layout, spot) { spots.push(spot) }
  }

  spots
}

// Returns the layout as it is when a shot from this spot begins.
pub fn set_down(layout: Layout, spot: Spot?) -> Layout {
  claim is_open(layout, spot)
  claim if spot is none { identical(result, layout) }

  // Only the shooter's place changes.
  claim identical(result, Layout { ..layout, marbles: result.marbles })
  claim identical(result.marbles, layout.marbles.with_item_at(shooter, Marble {
    ..layout.marbles[shooter],
    start: result.marbles[shooter].start,
  }))

  // An edge shooter never starts on the chalk, in the ring or in another marble.
  spec placed = result.marbles[shooter]
  claim if spot is not none {
    placed.start.length() > layout.ring_radius + placed.radius
      and every i in shooter + 1..result.marbles.size { not placed.overlaps(result.marbles[i]) }
  }

  if not is_open(layout, spot) { panic("a shot starts only from an open spot") }
  degrees = spot else return layout

  hand = shooter_on(layout, degrees)
  if place_of(hand.start, hand.radius, layout.ring_radius) is not :outside {
    panic("rounding moves the shooter by less than its clearance")
  }

  var ready = layout
  ready.marbles[shooter] = hand
  ready
}
