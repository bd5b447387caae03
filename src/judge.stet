// Whether a shot did what the layout asks.
import ./layout { Layout, Marble, Place, place_of }
import ./run { Run }

// The rule in the spec's own terms, for claims.
pub spec fn all_goals_met(layout: Layout, run: Run) -> Bool {
  not run.is_jammed
    and run.last_rolls.size == layout.marbles.size
    and every i, marble in layout.marbles {
      ends_as_asked(marble, run.last_rolls[i].resting_place().length(), layout.ring_radius)
    }
}

spec fn ends_as_asked(marble: Marble, from_center: F64, ring_radius: F64) -> Bool {
  match marble.goal {
    :leave => from_center > ring_radius + marble.radius
    :stay => from_center < ring_radius - marble.radius
    :free => true
  }
}

pub fn is_success(layout: Layout, run: Run) -> Bool {
  require run.last_rolls.size == layout.marbles.size

  claim result == all_goals_met(layout, run)

  if run.is_jammed { return false }
  for i, marble in layout.marbles {
    if not meets_goal(marble, final_place(layout, run, i)) { return false }
  }

  true
}

pub fn final_place(layout: Layout, run: Run, marble: Size) -> Place {
  rest = run.last_rolls[marble].resting_place()
  place_of(rest, layout.marbles[marble].radius, layout.ring_radius)
}

pub fn meets_goal(marble: Marble, place: Place) -> Bool {
  match marble.goal {
    :leave => place is :outside
    :stay => place is :inside
    :free => true
  }
}

// Returns how far in all the marbles ended from where they should. It only ranks misses.
pub fn shortfall(layout: Layout, run: Run) -> F64 {
  var total = 0.0
  for i, marble in layout.marbles {
    past_line = run.last_rolls[i].resting_place().length() - layout.ring_radius
    total += match marble.goal {
      :leave => max(marble.radius - past_line, 0.0)
      :stay => max(marble.radius + past_line, 0.0)
      :free => 0.0
    }
  }

  total
}

// However the rule above is worded, a success never leaves a target's center in the ring, or a
// protected marble's center out of it.
pub proof fn success_is_never_on_the_wrong_side(layout: Layout, run: Run, marble: Size) {
  require all_goals_met(layout, run), marble < layout.marbles.size

  spec from_center = run.last_rolls[marble].resting_place().length()
  claim if layout.marbles[marble].goal is :leave { from_center > layout.ring_radius }
  claim if layout.marbles[marble].goal is :stay { from_center < layout.ring_radius }
}
