// An attempt, and where its shot came from, put into words.
import ./attempt { Attempt }
import ./judge { all_goals_met, final_place, meets_goal }
import ./layout { shooter }
import ./run { Knock, jam_limit }
import ./sampling { SampleCount }
import ./search { Found }

// An account begins with where its shot came from, in a line or two.
pub fn given_summary() -> List<Text> { ["The shot was given, not searched for."] }

pub fn search_summary(found: Found, samples: SampleCount) -> List<Text> {
  claim result.size == if found.jams > 0 { 2 } else { 1 }
  claim result[0]
    == if found.successes == 0 {
      "None of {samples.with_commas()} sampled shots worked. This came nearest."
    } else {
      "{found.successes.with_commas()} of {samples.with_commas()} sampled shots worked."
    }

  claim if found.jams > 0 {
    result[1]
      == "Jammed: {found.jams.with_commas()} (the same two marbles knocked over {jam_limit} times)."
  }

  tried = samples.with_commas()
  worked = if found.successes == 0 {
    "None of {tried} sampled shots worked. This came nearest."
  } else {
    "{found.successes.with_commas()} of {tried} sampled shots worked."
  }

  if found.jams == 0 { return [worked] }
  [
    worked,
    "Jammed: {found.jams.with_commas()} (the same two marbles knocked over {jam_limit} times).",
  ]
}

pub fn verdict(attempt: Attempt) -> Str {
  claim (result == "Successful shot") == all_goals_met(attempt.layout, attempt.run)

  if attempt.is_success { "Successful shot" } else { "This shot fails" }
}

pub fn starting_place(attempt: Attempt) -> Text {
  start = attempt.layout.marbles[shooter].start
  "x {start.x.to_fixed(1)}, y {start.y.to_fixed(1)}"
}

pub fn bearing(attempt: Attempt) -> Text {
  "{attempt.shot.degrees().to_fixed(attempt.precision.aim_decimals)}°"
}

pub fn strength(attempt: Attempt) -> Text {
  meters_a_second(F64(attempt.shot.speed), attempt.precision.speed_decimals)
}

// Nobody can see a hundredth of a degree, so this says where on the first marble to look.
pub fn aim_hint(attempt: Attempt) -> Text {
  first = attempt.run.knocks.first() else return "at no marble in reach"
  roll = attempt.run.first_rolls[shooter]
  marble = attempt.layout.marbles[first.struck]
  rightward = roll.heading.cross(marble.start - roll.from)
  if rightward.abs() < 0.05 { return "straight at {marble.name}" }
  side = if rightward > 0.0 { "right" } else { "left" }
  "{rightward.abs().to_fixed(1)} mm {side} of {marble.name}'s center"
}

pub fn strength_hint(attempt: Attempt) -> Text {
  "enough to roll {(attempt.run.first_rolls[shooter].length() / 1000.0).to_fixed(2)} m on its own"
}

pub fn survival(attempt: Attempt) -> Text {
  claim result == "Works in {attempt.misjudged.count_of(true)} of {attempt.misjudged.size} tries"

  "Works in {attempt.misjudged.count(works => works)} of {attempt.misjudged.size} tries"
}

pub fn wobble(attempt: Attempt) -> Text {
  "aim off by up to {attempt.layout.aim_wobble}°, speed by up to {attempt.layout.speed_wobble}%"
}

pub data Entry { time: Text, event: Text, speed: Text }

// Returns an entry for each knock, in the run's order.
pub fn entries(attempt: Attempt) -> List<Entry> {
  spec marbles = attempt.layout.marbles
  claim result.size == attempt.run.knocks.size
  claim every i, knock in attempt.run.knocks {
    result[i].time == "{knock.time.to_fixed(3)} s"
      and result[i].event == "{marbles[knock.striker].name} hits {marbles[knock.struck].name}"
      and result[i].speed == "{(knock.closing_speed.abs() / 1000.0).to_fixed(3)} m/s"
  }

  attempt.run.knocks.map(knock => entry(attempt, knock))
}

fn entry(attempt: Attempt, knock: Knock) -> Entry {
  marbles = attempt.layout.marbles
  Entry {
    time: "{knock.time.to_fixed(3)} s",
    event: "{marbles[knock.striker].name} hits {marbles[knock.struck].name}",
    speed: meters_a_second(knock.closing_speed.abs()),
  }
}

fn meters_a_second(speed: F64, decimals: Int = 3) -> Text {
  "{(speed / 1000.0).to_fixed(decimals)} m/s"
}

// `is_as_asked` is none for a marble that may end anywhere.
pub data Ending { text: Text, is_as_asked: Bool? }

// Says where each marble ends, if it has a goal or it moved.
pub fn endings(attempt: Attempt) -> List<Ending> {
  // The verdict is a failure just when the account says which marble spoiled it.
  claim result.any(ending => ending.is_as_asked == false) == not attempt.is_success

  var found = List<Ending>()
  for index, marble in attempt.layout.marbles {
    invariant found.any(ending => ending.is_as_asked == false) == any i in 0..index {
      not meets_goal(attempt.layout.marbles[i], final_place(attempt.layout, attempt.run, i))
    }

    rest = attempt.run.last_rolls[index].resting_place()
    if marble.goal is :free and rest == marble.start { continue }

    place = final_place(attempt.layout, attempt.run, index)
    clearance = (rest.length() - attempt.layout.ring_radius).abs() - marble.radius
    amount = if clearance < 1.0 { "just" } else { "{clearance.to_fixed(0)} mm" }

    // A marble in a touching row can pass a knock on without moving.
    is_untouched =
      rest == marble.start and not attempt.run.knocks.any(knock => knock.involves(index))
    text = match place {
      :inside if is_untouched => "{marble.name} stays inside, untouched"
      :inside => "{marble.name} ends {amount} inside the line"
      :outside => "{marble.name} ends {amount} outside the line"
      :on_the_line => "{marble.name} ends on the line"
    }

    is_as_asked: Bool? = if marble.goal is :free { none } else { meets_goal(marble, place) }
    found.push(Ending { text, is_as_asked })
  }

  found
}

// All of the account that follows its summary, for a terminal.
pub fn report(attempt: Attempt) -> List<Text> {
  // After the lines about the shot, line N is knock N. Only the endings follow them.
  spec heading_size = if attempt.shot.spot is none { 4 } else { 5 }
  claim result.size == heading_size + attempt.run.knocks.size + endings(attempt).size
  claim result[0] == "{verdict(attempt)}."
  claim if attempt.shot.spot is some(spot) {
    result[1]
      == "Spot {spot}°: set {attempt.layout.marbles[shooter].name} down at {starting_place(attempt)}."
  }

  claim every i, told in entries(attempt) {
    result[heading_size + i] == "{i + 1}. {told.time}: {told.event} at {told.speed}"
  }

  var lines: List<Text> = ["{verdict(attempt)}."]
  if attempt.shot.spot is some(spot) {
    name = attempt.layout.marbles[shooter].name
    lines.push("Spot {spot}°: set {name} down at {starting_place(attempt)}.")
  }

  lines.push("Aim {bearing(attempt)}: {aim_hint(attempt)}.")
  lines.push("Strength {strength(attempt)}: {strength_hint(attempt)}.")
  lines.push("{survival(attempt)} ({wobble(attempt)}).")
  for index, each in entries(attempt) {
    lines.push("{index + 1}. {each.time}: {each.event} at {each.speed}")
  }

  for ending in endings(attempt) {
    lines.push(
      if ending.is_as_asked == false { "{ending.text} (not as asked)" } else { ending.text }
    )
  }

  lines
}
