// The record of one shot. A marble's course changes only by `Run.record`, so no knock goes missing.
import ./motion { Roll }

// A shot jams if the same two marbles knock more often than this.
pub const jam_limit = 100

// Marbles are known by their positions in the layout. The striker is the one that was moving
// faster toward the other, and the two rolls are those that the knock starts.
pub data Knock {
  time: F64,
  striker: Size,
  struck: Size,
  closing_speed: F64,
  striker_roll: Roll,
  struck_roll: Roll,
}

pub fn Knock.involves(self, marble: Size) -> Bool { @striker == marble or @struck == marble }

// The rule in the owner's own terms, for claims: whichever hits the other, and whatever happens
// between.
pub spec fn has_jam(knocks: [Knock]) -> Bool {
  any a: Size, b: Size { a != b and knocks_between(knocks, a, b) > 100 }
}

pub spec fn knocks_between(knocks: [Knock], a: Size, b: Size) -> Int {
  knocks.count(knock => knock.involves(a) and knock.involves(b))
}

// Returns the roll that each marble is on after these knocks.
pub spec fn rolls_after(first_rolls: [Roll], knocks: [Knock]) -> [Roll] {
  claim result.size == first_rolls.size

  knock = knocks.last() else return first_rolls
  rolls = rolls_after(first_rolls, knocks[..knocks.size - 1])
  if knock.striker >= rolls.size or knock.struck >= rolls.size { return rolls }
  rolls
    .with_item_at(knock.striker, knock.striker_roll)
    .with_item_at(knock.struck, knock.struck_roll)
}

// True if the knock is between two of these marbles, and neither jumps in place or in time.
pub spec fn Knock.follows(self, rolls: [Roll]) -> Bool {
  @striker < rolls.size
    and @struck < rolls.size
    and @striker != @struck
    and takes_over(@striker_roll, rolls[@striker], @time)
    and takes_over(@struck_roll, rolls[@struck], @time)
}

spec fn takes_over(next: Roll, previous: Roll, time: F64) -> Bool {
  identical(next.start_time, time) and identical(next.from, previous.position_at(time))
}

// A jammed run ends with the knock that jammed it, so its last rolls don't say where anything
// stops.
pub type Run {
  pub readonly first_rolls: List<Roll>,
  pub readonly last_rolls: List<Roll>,
  pub readonly knocks: List<Knock>,
  pub readonly is_jammed: Bool = false,
  pair_counts: Map<(Size, Size), Int> = Map(),  // The lower marble comes first.
}
  claim @last_rolls.size == @first_rolls.size

  // The verdict reads the last rolls, and the account reads the knocks. They tell the same story.
  claim identical(@last_rolls, rolls_after(@first_rolls, @knocks))

  // Knocks are in time order.
  claim every i in 1..@knocks.size { @knocks[i - 1].time <= @knocks[i].time }

  claim every a: Size, b: Size {
    a >= b or (@pair_counts.get((a, b)) else 0) == knocks_between(@knocks, a, b)
  }

  claim @is_jammed == has_jam(@knocks)

  // A shot that jams is played no further.
  claim @knocks.is_empty() or not has_jam(@knocks[..@knocks.size - 1])

// Returns the roll that each marble is on when the knock at this index comes.
pub spec fn Run.rolls_before(self, index: Int) -> [Roll] {
  rolls_after(@first_rolls, @knocks.first_items(max(index, 0)))
}

pub fn Run.new(rolls: [Roll]) -> Run {
  Run { first_rolls: copy rolls, last_rolls: copy rolls, knocks: [] }
}

// Returns the time of the latest knock.
pub fn Run.now(self) -> F64 { @knocks.last()?.time else 0.0 }

pub fn Run.record(edit self, knock: Knock) {
  proved require knock.time >= @now(), knock.striker != knock.struck, not @is_jammed

  claim identical(@knocks, old @knocks + [knock])
  claim identical(@first_rolls, old @first_rolls)
  claim every i in 0..@knocks.size { identical(@rolls_before(i), (old self).rolls_before(i)) }

  @last_rolls[knock.striker] = knock.striker_roll
  @last_rolls[knock.struck] = knock.struck_roll
  @knocks.push(knock)

  pair = (min(knock.striker, knock.struck), max(knock.striker, knock.struck))
  edit count = @pair_counts.get_or_insert(pair, 0)
  count += 1
  @is_jammed = count > jam_limit
}

// Returns all of one marble's rolls, in order.
pub fn Run.rolls_of(self, marble: Size) -> List<Roll> {
  var rolls: List<Roll> = [@first_rolls[marble]]
  for knock in @knocks {
    if knock.striker == marble { rolls.push(knock.striker_roll) }
    if knock.struck == marble { rolls.push(knock.struck_roll) }
  }

  rolls
}
