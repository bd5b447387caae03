import vectors { vec2 }
import ./motion { Roll }
import ./shared_layouts { ring_with }

fn three_goals() -> Layout {
  ring_with("marble red 0 0\nmarble blue 50 0\nmarble spare -50 0\nout red\nstay blue")
}

// Returns a run in which the marbles end this far from the center.
fn ending(red: F64, blue: F64, spare: F64) -> Run {
  places = [vec2(0.0, -220.0), vec2(0.0, red), vec2(blue, 0.0), vec2(-spare, 0.0)]
  Run(places.map(place => Roll(0.0, place, vec2(0.0, 0.0), 500.0)))
}

test "a success has the target out and the protected marble in, wherever the others are" {
  expect is_success(three_goals(), ending(208.1, 191.9, each(50.0, 200.0, 900.0)))
}

test "one marble on the chalk or on the wrong side spoils it" {
  expect not is_success(three_goals(), ending(each(0.0, 201.0, 208.0), 50.0, 50.0))
  expect not is_success(three_goals(), ending(300.0, each(192.0, 199.0, 900.0), 50.0))
}

test "the shortfall adds up how far each marble is from its goal" {
  expect shortfall(three_goals(), ending(300.0, 50.0, 900.0)) == 0.0
  expect shortfall(three_goals(), ending(198.0, 197.0, 900.0)) == 15.0
}
