import vectors { vec2 }
import ./contact { first_contact }

// Returns whether a marble with this velocity meets another at once, which is `gap` to its right.
fn meet_at_once(gap: F64, velocity: Vector, other_velocity: Vector) -> Bool {
  first = Roll(0.0, vec2(0.0, 0.0), velocity, 500.0)
  second = Roll(0.0, vec2(16.0 + gap, 0.0), other_velocity, 500.0)
  contact = first_contact(first, second, 16.0, 0.0) else panic("they meet")
  Pair { first, second, reach: 16.0 }.meets_at(0.0, contact)
}

test "marbles meet at once if they're within a ten-millionth of a millimeter, at any speed" {
  velocity = vec2(each(1.0, 300.0, 10_000.0), 0.0)
  expect meet_at_once(each(-1e-9, 0.0, 0.9e-7), velocity, vec2(0.0, 0.0))
  expect not meet_at_once(1.1e-7, velocity, vec2(0.0, 0.0))
}

// The solver starts afresh when either stops, and so puts this contact a moment late.
test "a marble that rounding has left barely moving is hit at once" {
  expect meet_at_once(0.0, vec2(1000.0, 0.0), vec2(1e-7, 0.0))
}

// In the next two, friction takes more from the second marble's rightward speed than the first's.
test "touching marbles that friction presses together meet at once, unless they're parting" {
  expect meet_at_once(1e-14, vec2(20.0, 10.0), vec2(20.0 + each(-1e-13, 0.0, 1e-13), 0.0))
  expect not meet_at_once(0.0, vec2(20.0, 10.0), vec2(20.0 + each(1e-4, 0.1), 0.0))
}

test "marbles that only brush now don't meet until they come back together" {
  expect not meet_at_once(0.0, vec2(60.0, 38.0), vec2(60.0, 0.0))
}
