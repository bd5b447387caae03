import random
import ./physics { play }
import ./shared_layouts { crowd, ring_with }
import ./shot { heading }

test "the ring, every start and every knock are in the picture" (seed: u32) {
  var rng = random.new(seed)
  layout = crowd(edit rng)
  run = play(layout, heading(rng.normal() * 8.0) * 2000.0)
  view = View(layout, run)
  var places = List.filled_by(4, i => heading(90.0 * F64(i)) * layout.ring_radius)
  for track in view.tracks(layout, run) { places.extend(track.rolls.map(roll => roll.from)) }
  for place in places {
    expect 50.0 < view.pixel(place).x < 650.0 and 50.0 < view.pixel(place).y < 650.0

    // Trails are cut only on their last rolls, which relies on this.
    expect view.pixel(place).y < legend_top - arrow_inset
  }
}

test "a track ends where its marble stops, or just out of sight" {
  layout = ring_with("marble red 0 0\nmarble blue 90 0\nout red")
  run = play(layout, vec2(0.0, 2000.0))
  view = View(layout, run)
  [taw, red, blue] = view.tracks(layout, run) else panic("three marbles")
  expect taw.corners()[2] == run.last_rolls[0].resting_place()
  expect view.pixel(red.corners()[2]).y.is_near(-16.0 * view.scale, 1e-6)
  expect not blue.moves()
}
