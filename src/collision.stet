// What a knock does to its two marbles.
import ./layout { Layout }
import ./motion { Roll, Vector }
import ./run { Knock }
import ./turn { Turn }

// Two marbles part this fast or faster, in millimeters a second, if they have the energy. Without
// it, one that friction presses against another, or one in a tight cluster, would knock infinitely
// often in a finite time.
const least_parting_speed = 1.0

// True if both marbles go on from the knock with the layout's friction.
pub spec fn keeps_friction(layout: Layout, knock: Knock) -> Bool {
  identical(knock.striker_roll.braking, layout.braking())
    and identical(knock.struck_roll.braking, layout.braking())
}

// The marbles push each other apart, and keep their total momentum.
pub fn collide(layout: Layout, rolls: [Roll], turn: Turn) -> Knock {
  claim identical(result.time, turn.time)
  claim result.involves(turn.first) and result.involves(turn.second)
  claim if turn.first != turn.second { result.follows(rolls) }
  claim keeps_friction(layout, result)

  Turn { time, first, second } = turn
  line = rolls[second].position_at(time) - rolls[first].position_at(time)
  drift = rolls[first].velocity_at(time) + rolls[second].velocity_at(time)
  (striker, struck) = if drift.dot(line) >= 0.0 { (first, second) } else { (second, first) }

  (from, to) = (rolls[striker].position_at(time), rolls[struck].position_at(time))
  normal = (to - from).normalize() else panic("touching marbles have different centers")
  approach = rolls[striker].velocity_at(time) - rolls[struck].velocity_at(time)
  change = approach - rebound(approach, normal, layout.bounce)

  (striker_mass, struck_mass) = (layout.marbles[striker].mass(), layout.marbles[struck].mass())
  share = struck_mass / (striker_mass + struck_mass)
  striker_velocity = rolls[striker].velocity_at(time) - change * share
  struck_velocity = rolls[struck].velocity_at(time) + change * (1.0 - share)
  Knock {
    time,
    striker,
    struck,
    closing_speed: approach.dot(normal),
    striker_roll: Roll(time, from, striker_velocity, layout.braking()),
    struck_roll: Roll(time, to, struck_velocity, layout.braking()),
  }
}

// Returns the striker's velocity after a knock, given `approach` before it, both as seen from the
// struck marble. It's never faster, so a knock adds no energy and friction can stop any rattle.
fn rebound(approach: Vector, normal: Vector, bounce: F64) -> Vector {
  closing_speed = approach.dot(normal)
  wanted = approach - normal * (closing_speed + max(bounce * closing_speed, least_parting_speed))
  wanted * min(approach.length() / wanted.length(), 1.0)
}
