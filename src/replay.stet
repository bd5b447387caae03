// The slow replay's timing, as SVG animations that need no script.
//
// A marble that slows steadily covers ground as a quadratic in time, and an SVG key spline can be
// exactly that curve. So the replay needs key frames only where something happens, and between
// them a viewer shows the simulated positions at any frame rate.
import markup
import ./layout { shooter }
import ./motion { Roll, Vector }
import ./run { Run }
import ./svg { pair, rounded }
import ./view { Track, View }

// These are in seconds of the replay.
const lead_in = 1.2
const pause = 0.6
const final_hold = 2.5

// The replay stops for a moment at the first knocks, so that the eye can follow the chain.
const most_pauses = 10

// The shooter sets off at no more than this many pixels a second.
const top_pace = 330.0

// Maps the shot's time to the replay's. `pauses` and `end_time` are in the shot's.
pub type Timeline { pub readonly slowdown: F64, pauses: List<F64>, end_time: F64 }

pub fn Timeline.new(run: Run, view: View, tracks: [Track]) -> Timeline {
  // The knocks of one instant have the very same time.
  var pauses = run.knocks.map(knock => knock.time)
  pauses.dedup()
  pauses.truncate(most_pauses)

  var end_time = 0.0
  for track in tracks { end_time = max(end_time, track.end_time) }
  slowdown = max((run.first_rolls[shooter].speed * view.scale / top_pace).ceil(), 2.0)
  Timeline { slowdown, pauses, end_time }
}

// Returns when the replay gets to this time of the shot.
fn Timeline.arrival(self, time: F64) -> F64 {
  lead_in + @slowdown * time + pause * F64(@pauses.count(each => each < time))
}

// Returns when it moves on from there.
fn Timeline.departure(self, time: F64) -> F64 {
  lead_in + @slowdown * time + pause * F64(@pauses.count(each => each <= time))
}

fn Timeline.duration(self) -> F64 { @departure(@end_time) + final_hold }

// `at` is in the replay's time, and `distance` is along the marble's whole trail.
type Frame { at: F64, position: Vector, distance: F64, speed: F64 }

fn Timeline.frames(self, track: Track) -> List<Frame> {
  start = Frame { at: 0.0, position: track.rolls[0].from, distance: 0.0, speed: 0.0 }
  var frames: List<Frame> = [start], covered = 0.0
  for index, roll in track.rolls {
    until = track.rolls.get(index + 1)?.start_time else track.end_time
    for time in @key_times(roll, until) {
      frames.push(frame_of(roll, time, @arrival(time), covered))
      if time < until and @pauses.has(time) {
        frames.push(frame_of(roll, time, @departure(time), covered))
      }
    }

    covered += roll.distance_at(until)
  }

  frames.push(Frame { ..frames[frames.size - 1], at: @duration() })
  frames
}

// Returns a roll's start, the pauses that interrupt it and its end, or nothing if it goes nowhere.
fn Timeline.key_times(self, roll: Roll, until: F64) -> List<F64> {
  end = min(until, roll.stop_time())
  if not (roll.start_time < end) { return [] }
  [roll.start_time] + @pauses.filter(time => roll.start_time < time < end) + [end]
}

fn frame_of(roll: Roll, time: F64, at: F64, covered: F64) -> Frame {
  distance = covered + roll.distance_at(time)
  Frame { at, position: roll.position_at(time), distance, speed: roll.speed_at(time) }
}

// Returns the heights of the two control points, which are at a third and two thirds of the time.
fn easing(from: Frame, to: Frame) -> (F64, F64) {
  if from.distance == to.distance { return (1.0 / 3.0, 2.0 / 3.0) }
  share = from.speed / (from.speed + to.speed)
  (2.0 * share / 3.0, (1.0 + 2.0 * share) / 3.0)
}

fn Timeline.key_time(self, at: F64) -> Text { (at / @duration()).round_to(8).without_exponent() }

// `Html` refuses data in an animation's attributes, so they can't be escaped. This module has no
// text from the layout, and puts only its own words and numbers in them.
fn Timeline.animation(self, element: Literal, attributes: Str) -> Html {
  markup.any_html(
    "<{element} {attributes} dur='{@duration().round_to(3)}s' repeatCount='indefinite'/>"
  )
}

// Returns the attributes that ease from each frame's value to the next one's.
fn Timeline.eased(self, frames: [Frame], value: fn(Frame) -> Text) -> Text {
  values = frames.map(frame => value(frame)).join(";")
  times = frames.map(frame => @key_time(frame.at)).join(";")
  splines = List.filled_by(frames.size - 1, i => {
    (first, second) = easing(frames[i], frames[i + 1])
    "0.33333 {first.round_to(5)} 0.66667 {second.round_to(5)}"
  })

  "calcMode='spline' values='{values}' keyTimes='{times}' keySplines='{splines.join(";")}'"
}

// Moves its parent element along the track.
pub fn Timeline.movement(self, view: View, track: Track) -> Html {
  if not track.moves() { return "" }
  places = @eased(@frames(track), frame => pair(view.pixel(frame.position)))
  @animation("animateTransform", "attributeName='transform' type='translate' {places}")
}

// Draws its parent line just as far as the marble has rolled.
pub fn Timeline.tracing(self, view: View, track: Track) -> Html {
  frames = @frames(track)
  gap = (frames[frames.size - 1].distance * view.scale).ceil() + 1.0
  dashes = @eased(frames, frame => "{rounded(frame.distance * view.scale)} {gap}")
  @animation("animate", "attributeName='stroke-dasharray' {dashes}")
}

// Keeps its parent element faint until this time of the shot.
pub fn Timeline.reveal_at(self, time: F64) -> Html {
  times = "0;{@key_time(@arrival(time))}"
  @animation(
    "animate",
    "attributeName='opacity' calcMode='discrete' values='0.35;1' keyTimes='{times}'",
  )
}

// Shows its parent element at this time of the shot, and fades it out.
pub fn Timeline.flash_at(self, time: F64) -> Html {
  (start, end) = (@key_time(@arrival(time)), @key_time(@arrival(time) + 1.5 * pause))
  times = "0;{start};{start};{end};1"
  @animation("animate", "attributeName='opacity' values='0;0;1;0;0' keyTimes='{times}'")
}
