// What it means for a run to play every contact that the solver finds, each in its turn, and no
// others. These are for claims, and speak only of rolls, however the simulation keeps track of
// what's to come. They spell out their own tolerances, so that a slip in turn.stet's is caught.
//
// The solver may round differently when two marbles are swapped, so each rule takes either order.
import ./contact { first_contact }
import ./layout { Layout }
import ./motion { Roll }
import ./run { Knock }
import ./turn { Pair }

// Returns when the solver says that `marble` meets `other`, looking from the start of its roll.
pub spec fn meeting(layout: Layout, rolls: [Roll], marble: Int, other: Int) -> F64? {
  if not (0 <= marble < rolls.size and 0 <= other < rolls.size) { return none }
  if rolls.size != layout.marbles.size { return none }
  reach = layout.marbles[marble].radius + layout.marbles[other].radius
  first_contact(rolls[marble], rolls[other], reach, rolls[marble].start_time)
}

// True if the knock's two marbles may knock at its time.
pub spec fn is_due(layout: Layout, rolls: [Roll], knock: Knock) -> Bool {
  may_knock(layout, rolls, knock.striker, knock.struck, knock.time)
    or may_knock(layout, rolls, knock.struck, knock.striker, knock.time)
}

// True if `time` is just when the solver says that the two marbles meet, or is sooner by no more
// than the last ten-millionth of a millimeter between them.
pub spec fn may_knock(layout: Layout, rolls: [Roll], marble: Int, other: Int, time: F64) -> Bool {
  if not (0 <= marble < rolls.size and 0 <= other < rolls.size) { return false }
  if rolls.size != layout.marbles.size { return false }
  contact = meeting(layout, rolls, marble, other) else return false
  reach = layout.marbles[marble].radius + layout.marbles[other].radius
  apart = (rolls[other].position_at(time) - rolls[marble].position_at(time)).length()
  contact == time or (contact > time and apart <= reach + 1e-7)
}

// True if the knock's two marbles are the fastest pair at its instant, or in a dead heat with it.
pub spec fn is_in_turn(layout: Layout, rolls: [Roll], knock: Knock) -> Bool {
  none_close_faster(layout, rolls, knock.striker, knock.struck, knock.time)
    or none_close_faster(layout, rolls, knock.struck, knock.striker, knock.time)
}

// True if every pair can wait while `marble` and `other` knock at `time`. Two marbles that are both
// at rest needn't be asked.
pub spec fn none_close_faster(
  layout: Layout,
  rolls: [Roll],
  marble: Int,
  other: Int,
  time: F64,
) -> Bool {
  if not (0 <= marble < rolls.size and 0 <= other < rolls.size) { return false }
  if rolls.size != layout.marbles.size { return false }
  speed = pair_of(layout, rolls, marble, other).closing_speed(time)
  every a in 0..rolls.size {
    every b in 0..rolls.size {
      a == b
        or (rolls[a].speed == 0.0 and rolls[b].speed == 0.0)
        or can_wait(layout, rolls, a, b, time, speed)
        or can_wait(layout, rolls, b, a, time, speed)
    }
  }
}

// True if `a` and `b` never meet, or don't outrun a knock at `time` that closes at `speed`. A pair
// is followed from the start of its later roll, so this is false if `b`'s began after `a`'s.
pub spec fn can_wait(layout: Layout, rolls: [Roll], a: Int, b: Int, time: F64, speed: F64) -> Bool {
  require 0 <= a < rolls.size, 0 <= b < rolls.size, rolls.size == layout.marbles.size

  rolls[a].start_time >= rolls[b].start_time
    and not (meeting(layout, rolls, a, b) is some(contact)
      and outruns(pair_of(layout, rolls, a, b), contact, time, speed))
}

// True if the pair's `contact` belongs to the instant at `time`, and it closes faster than `speed`
// by more than makes a dead heat.
pub spec fn outruns(pair: Pair, contact: F64, time: F64, speed: F64) -> Bool {
  pair.meets_at(time, contact) and speed + 1e-5 < pair.closing_speed(time)
}

pub spec fn pair_of(layout: Layout, rolls: [Roll], a: Int, b: Int) -> Pair {
  require 0 <= a < rolls.size, 0 <= b < rolls.size, rolls.size == layout.marbles.size

  Pair {
    first: rolls[a],
    second: rolls[b],
    reach: layout.marbles[a].radius + layout.marbles[b].radius,
  }
}

// True if no two marbles on these rolls meet before `until`, or ever if that's none. Each pair is
// followed from the start of its later roll.
pub spec fn none_meet_before(layout: Layout, rolls: [Roll], until: F64?) -> Bool {
  every a in 0..rolls.size {
    every b in 0..rolls.size {
      a == b
        or (rolls[a].speed == 0.0 and rolls[b].speed == 0.0)
        or misses(layout, rolls, a, b, until)
        or misses(layout, rolls, b, a, until)
    }
  }
}

spec fn misses(layout: Layout, rolls: [Roll], marble: Int, other: Int, until: F64?) -> Bool {
  require 0 <= marble < rolls.size, 0 <= other < rolls.size

  rolls[marble].start_time >= rolls[other].start_time
    and if meeting(layout, rolls, marble, other) is some(time) {
      until is some(limit) and time >= limit
    } else {
      true
    }
}
