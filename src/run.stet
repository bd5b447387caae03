// The record of one shot. A marble's course changes only by `Run.record`, so no knock goes missing.
import ./motion { Roll }

// Marbles are known by their positions in the layout. The striker is the one that was moving
// faster toward the other, and the two rolls are those that the knock starts.
pub data Knock {
  time: F64,
  striker: Size,
  struck: Size,
  closing_speed: F64,
  striker_roll: Roll,
  struck_roll: Roll,
}

pub fn Knock.involves(self, marble: Size) -> Bool { @striker == marble or @struck == marble }

pub type Run {
  pub readonly first_rolls: List<Roll>,
  pub readonly last_rolls: List<Roll>,
  pub readonly knocks: List<Knock>,
}
  claim @last_rolls.size == @first_rolls.size

  // Knocks are in time order.
  claim every i in 1..@knocks.size { @knocks[i - 1].time <= @knocks[i].time }

pub fn Run.new(rolls: [Roll]) -> Run {
  Run { first_rolls: copy rolls, last_rolls: copy rolls, knocks: [] }
}

// Returns the time of the latest knock.
pub fn Run.now(self) -> F64 { @knocks.last()?.time else 0.0 }

pub fn Run.record(edit self, knock: Knock) {
  proved require knock.time >= @now()

  claim identical(@knocks, old @knocks + [knock])

  @last_rolls[knock.striker] = knock.striker_roll
  @last_rolls[knock.struck] = knock.struck_roll
  @knocks.push(knock)
}

// Returns all of one marble's rolls, in order.
pub fn Run.rolls_of(self, marble: Size) -> List<Roll> {
  var rolls: List<Roll> = [@first_rolls[marble]]
  for knock in @knocks {
    if knock.striker == marble { rolls.push(knock.striker_roll) }
    if knock.struck == marble { rolls.push(knock.struck_roll) }
  }

  rolls
}
