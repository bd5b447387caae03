// The shots that a search tries, spread evenly over the spots, the aims and the strengths.
import parallel
import ./edge { set_down }
import ./layout { Layout, Spot, shooter }
import ./shot { Aim, Precision, Shot, full_turn, heading }

pub type SampleCount = Int where 1 <= it <= 10_000_000

// These are the steps of the R2 sequence, any first part of which covers a square evenly. So the
// search needs no seed, and the first successes are a fair sample of them all.
const aim_stride = 0.7548776662466927
const speed_stride = 0.5698402909980532

// The golden ratio does the same for a circle.
const spot_stride = 0.6180339887498949

// The spots take turns, so that any first part of the samples is spread over them evenly too.
pub fn sample_shots(
  layout: Layout,
  count: SampleCount,
  spots: [Spot?],
  precision: Precision,
) -> List<Shot> {
  require not spots.is_empty(), speed_count(layout, precision) > 0

  claim result.size == count
  claim every shot in result { spots.has(shot.spot) and shot.fits(precision) }
  claim every shot in result { layout.slowest <= shot.speed <= layout.fastest }

  turns = spots.sorted_by(spot => (F64(spot else 0) * spot_stride).floor_mod(1.0))
  aims =
    parallel.map(turns.first_items(count), spot => aims_to_try(set_down(layout, spot), precision))
  rounds = count.ceil_div(turns.size)
  slowest = layout.slowest.round_up(precision.speed_step)
  speeds = speed_count(layout, precision)
  List.filled_by(count, i => {
    // Each spot has its own unbroken run of the sequence. Every nth item wouldn't cover the square.
    turn = i % turns.size
    index = turn * rounds + i / turns.size
    Shot {
      spot: turns[turn],
      aim: aims[turn][spread(index, aim_stride, aims[turn].size)],
      speed: slowest + spread(index, speed_stride, speeds) * precision.speed_step,
    }
  })
}

// Returns how many speeds of this precision are within the layout's `speed` line.
pub fn speed_count(layout: Layout, precision: Precision) -> Int {
  // The count is 0 only if no such speed is there.
  claim every speed in layout.slowest..=layout.fastest {
    if speed % precision.speed_step == 0 { result > 0 }
  }

  claim (result > 0) == (layout.slowest.round_up(precision.speed_step) <= layout.fastest)

  layout.fastest / precision.speed_step - layout.slowest.ceil_div(precision.speed_step) + 1
}

// Returns the sequence's item at `index`, scaled to be below `limit`.
fn spread(index: Int, stride: F64, limit: Int) -> Int {
  fraction = (0.5 + F64(index) * stride).floor_mod(1.0)
  (fraction * F64(limit)).floor().to_int(0, limit - 1) else panic("the fraction is below 1")
}

// Even the smallest, farthest marble spans two fine aims, but it can lie between two tenths of a
// degree. If they all do, every shot misses, so the samples go just beside them.
fn aims_to_try(layout: Layout, precision: Precision) -> List<Aim> {
  claim every aim in result { aim % precision.aim_step == 0 }

  aims = aims_at_marbles(layout, precision)
  if not aims.is_empty() { return aims }

  step = precision.aim_step
  aims_at_marbles(layout, :fine).map(aim => i32((aim + step / 2) / step * step % full_turn))
}

// Any other aim moves no target.
fn aims_at_marbles(layout: Layout, precision: Precision) -> List<Aim> {
  claim every aim in result { aim % precision.aim_step == 0 }

  hand = layout.marbles[shooter]
  var aims = List<Aim>()
  for aim in 0..full_turn by precision.aim_step {
    direction = heading(F64(aim) / 100.0)
    is_on_a_marble = layout.marbles[shooter + 1..].any(marble => {
      offset = marble.start - hand.start
      offset.dot(direction) > 0.0 and offset.cross(direction).abs() < marble.radius + hand.radius
    })

    if is_on_a_marble { aims.push(i32(aim)) }
  }

  aims
}
