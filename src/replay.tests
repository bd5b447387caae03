import random
import vectors { vec2 }
import ./layout { Layout }
import ./layout_file
import ./physics { play }
import ./shared_layouts { crowd, dead_heat, huddle, ring_with, row_of_seven, shot_at_a_row }
import ./shot { heading }

fn replay_of(layout: Layout, run: Run) -> (Timeline, List<Track>) {
  view = View(layout, run)
  tracks = view.tracks(layout, run)
  (Timeline(run, view, tracks), tracks)
}

fn timeline_of(layout: Layout, run: Run) -> Timeline { replay_of(layout, run).0 }

// Works out where a viewer draws the marble, as the SVG standard says to.
fn shown_at(frames: [Frame], at: F64) -> Vector {
  index = frames.find_last_where(frame => frame.at <= at) else panic("the first frame is at 0")
  (from, to) = (frames[index], frames[index + 1])
  (first, second) = easing(from, to)
  t = (at - from.at) / (to.at - from.at)
  progress = 3.0 * (1.0 - t) * t * ((1.0 - t) * first + t * second) + t * t * t
  from.position.mix(to.position, progress)
}

fn simulated_at(track: Track, time: F64) -> Vector {
  roll = track.rolls.last_where(roll => roll.start_time <= time) else panic("a roll starts at 0")
  roll.position_at(min(time, track.end_time))
}

test "the replay shows each marble where the simulation has it, in pauses too" (seed: u32) {
  check_replay(seed)
}

test "key frames stay in order when knocks are only a rounding apart" { check_replay(3538830222) }

fn check_replay(seed: u32) {
  var rng = random.new(seed)
  layout = crowd(edit rng)
  run = play(layout, heading(rng.normal() * 8.0) * (10.0 + rng.float() * 3000.0))
  (timeline, tracks) = replay_of(layout, run)
  for track in tracks {
    frames = timeline.frames(track)
    expect frames.map(frame => frame.at).is_sorted()
    for _ in 0..20 {
      time = rng.float() * timeline.end_time
      expect (shown_at(frames, timeline.arrival(time)) - simulated_at(track, time)).length() < 1e-5
    }

    for time in timeline.pauses {
      during = timeline.arrival(time) + pause / 2.0
      expect (shown_at(frames, during) - simulated_at(track, time)).length() < 1e-5
    }
  }
}

test "a harder shot is slowed more" {
  layout = ring_with("marble red 0 0\nout red")
  (speed, slowdown) = each((100.0, 2.0), (1000.0, 5.0), (10000.0, 41.0))
  expect timeline_of(layout, play(layout, vec2(0.0, speed))).slowdown == slowdown
}

test "a touching row gets one pause, and the knock after it gets another" {
  layout = layout_file.parse(row_of_seven)
  pauses = timeline_of(layout, play(layout, vec2(0.0, 1500.0))).pauses
  expect pauses.map(time => time.to_fixed(3)) == ["0.139", "0.195"]
}

test "each of the first ten instants gets just one pause" (seed: u32) {
  var rng = random.new(seed)
  rack = (huddle(edit rng, [7.95, 12.5], 0.0), heading(rng.float() * 360.0) * 1500.0)

  // Knocks that are less than `moment` apart are at one instant by the layout's figures. In a
  // huddle two can be a nanosecond apart by chance, but no marble crosses a hair in a picosecond.
  for ((layout, velocity), moment) in [
    (shot_at_a_row(edit rng), 1e-9),
    (dead_heat(edit rng), 1e-9),
    (rack, 1e-12),
  ] {
    run = play(layout, velocity)
    var instants = List<F64>()
    for knock in run.knocks {
      if instants.all(instant => knock.time - instant > moment) { instants.push(knock.time) }
    }

    expect timeline_of(layout, run).pauses == instants.first_items(10)
  }
}
