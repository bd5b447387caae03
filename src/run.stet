// The record of one shot. A marble's course changes only by `Run.record`, so no knock goes missing.
import ./motion { Roll }

// Marbles are known by their positions in the layout. The striker is the one that was moving
// faster toward the other, and the two rolls are those that the knock starts.
pub data Knock {
  time: F64,
  striker: Size,
  struck: Size,
  closing_speed: F64,
  striker_roll: Roll,
  struck_roll: Roll,
}

pub fn Knock.involves(self, marble: Size) -> Bool { @striker == marble or @struck == marble }

// Returns the roll that each marble is on after these knocks.
pub spec fn rolls_after(first_rolls: [Roll], knocks: [Knock]) -> [Roll] {
  claim result.size == first_rolls.size

  knock = knocks.last() else return first_rolls
  rolls = rolls_after(first_rolls, knocks[..knocks.size - 1])
  if knock.striker >= rolls.size or knock.struck >= rolls.size { return rolls }
  rolls
    .with_item_at(knock.striker, knock.striker_roll)
    .with_item_at(knock.struck, knock.struck_roll)
}

// True if the knock is between two of these marbles, and neither jumps in place or in time.
pub spec fn Knock.follows(self, rolls: [Roll]) -> Bool {
  @striker < rolls.size
    and @struck < rolls.size
    and @striker != @struck
    and takes_over(@striker_roll, rolls[@striker], @time)
    and takes_over(@struck_roll, rolls[@struck], @time)
}

spec fn takes_over(next: Roll, previous: Roll, time: F64) -> Bool {
  identical(next.start_time, time) and identical(next.from, previous.position_at(time))
}

pub type Run {
  pub readonly first_rolls: List<Roll>,
  pub readonly last_rolls: List<Roll>,
  pub readonly knocks: List<Knock>,
}
  claim @last_rolls.size == @first_rolls.size

  // The verdict reads the last rolls, and the account reads the knocks. They tell the same story.
  claim identical(@last_rolls, rolls_after(@first_rolls, @knocks))

  // Knocks are in time order.
  claim every i in 1..@knocks.size { @knocks[i - 1].time <= @knocks[i].time }

// Returns the roll that each marble is on when the knock at this index comes.
pub spec fn Run.rolls_before(self, index: Int) -> [Roll] {
  rolls_after(@first_rolls, @knocks.first_items(max(index, 0)))
}

pub fn Run.new(rolls: [Roll]) -> Run {
  Run { first_rolls: copy rolls, last_rolls: copy rolls, knocks: [] }
}

// Returns the time of the latest knock.
pub fn Run.now(self) -> F64 { @knocks.last()?.time else 0.0 }

pub fn Run.record(edit self, knock: Knock) {
  proved require knock.time >= @now()

  claim identical(@knocks, old @knocks + [knock])
  claim identical(@first_rolls, old @first_rolls)
  claim every i in 0..@knocks.size { identical(@rolls_before(i), (old self).rolls_before(i)) }

  @last_rolls[knock.striker] = knock.striker_roll
  @last_rolls[knock.struck] = knock.struck_roll
  @knocks.push(knock)
}

// Returns all of one marble's rolls, in order.
pub fn Run.rolls_of(self, marble: Size) -> List<Roll> {
  var rolls: List<Roll> = [@first_rolls[marble]]
  for knock in @knocks {
    if knock.striker == marble { rolls.push(knock.striker_roll) }
    if knock.struck == marble { rolls.push(knock.struck_roll) }
  }

  rolls
}
