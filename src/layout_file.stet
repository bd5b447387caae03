// Reads a layout from the text format that README.md describes.
import vectors { vec2 }
import ./edge { Arc, spots_in }
import ./layout { Goal, Layout, Marble, Speed, Spot, parse_spot, place_of, shooter }

// `line` is none for a mistake in the layout as a whole.
pub data Mistake { line: Int? = none, message: Text }

table Keyword | usage: Str               | repeats: Bool {
  title       | "title WORDS"            | false
  ring        | "ring DIAMETER"          | false
  shooter     | "shooter NAME X Y [SIZE], or shooter NAME edge [SIZE]" | false
  marble      | "marble NAME X Y [SIZE]" | true
  out         | "out NAME..."            | true
  stay        | "stay NAME..."           | true
  friction    | "friction SHARE"         | false
  bounce      | "bounce SHARE"           | false
  speed       | "speed SLOWEST FASTEST"  | false
  wobble      | "wobble DEGREES PERCENT" | false
  arc         | "arc FROM TO"            | true
}

// The ranges take in any real game, and keep rounding far smaller than a graze.
table Quantity | label: Str                      | low: F64 | high: F64 {
  ring         | "the ring's diameter in mm"     | 50.0     | 10000.0
  position     | "a position in mm"              | -10000.0 | 10000.0
  size         | "a marble's size in mm"         | 5.0      | 60.0
  friction     | "friction"                      | 0.005    | 1.0
  bounce       | "bounce"                        | 0.0      | 1.0
  speed        | "a speed in m/s"                | 0.01     | 10.0
  aim_wobble   | "the aim's wobble in degrees"   | 0.0      | 45.0
  speed_wobble | "the speed's wobble in percent" | 0.0      | 50.0
}

fn Quantity.parse(self, word: Str) -> F64 {
  if word.to_float() is some(number) and @low <= number <= @high { return number }
  fail Mistake { message: "{@label} must be a number from {@low} to {@high}, not {word}" }
}

fn parse_speed(word: Str) -> Speed {
  (Quantity.speed.parse(word) * 1000.0).round().to_int() else panic("its range was checked")
}

fn parse_arc_end(word: Str) -> Spot {
  parse_spot(word)
    else fail Mistake { message: "an arc's end must be a whole number from 0 to 359, not {word}" }
}

type Line { number: Int, keyword: Keyword, words: List<Text> }

fn Line.misused(self) -> Mistake { Mistake { message: "expected: {@keyword.usage}" } }

fn Line.marble(self) -> Marble {
  [name, x, y, ..] = @words else fail @misused()
  if @words.size > 4 { fail @misused() }
  if @words.size == 3 and @words.all(word => word.to_float() is not none) {
    fail Mistake {
      message: "the name is missing, or else a marble named by a number needs its size",
    }
  }

  marble = Marble { name, start: vec2(Quantity.position.parse(x), Quantity.position.parse(y)) }
  size = @words.get(3) else return marble
  Marble { ..marble, radius: Quantity.size.parse(size) / 2.0 }
}

fn Line.is_on_the_edge(self) -> Bool { @words.get(1) == "edge" }

fn Line.shooter(self) -> Marble {
  if not @is_on_the_edge() { return @marble() }
  if @words.size > 3 { fail @misused() }
  marble = Marble { name: @words[0], start: vec2(0.0, 0.0) }
  size = @words.get(2) else return marble
  Marble { ..marble, radius: Quantity.size.parse(size) / 2.0 }
}

fn Line.arc(self) -> Arc {
  [from, to] = @words else fail @misused()
  Arc { from: parse_arc_end(from), to: parse_arc_end(to) }
}

// True if no two marbles share a name, which the account couldn't tell apart, or begin overlapping.
// An edge shooter is kept clear of the others when it's set down.
spec fn are_distinct(layout: Layout) -> Bool {
  marbles = layout.marbles
  every j in 0..marbles.size {
    every i in 0..j {
      marbles[i].name != marbles[j].name
        and not (layout.is_fixed(i) and overlap(marbles[i], marbles[j]))
    }
  }
}

spec fn overlap(a: Marble, b: Marble) -> Bool {
  (a.start - b.start).length() < a.radius + b.radius - 1e-9
}

// Lines may come in any order.
pub fn parse(text: Str) -> Layout {
  claim if succeeds { are_distinct(result) }

  // With no target, any shot would be a success.
  claim if succeeds {
    any i in shooter + 1..result.marbles.size { result.marbles[i].goal is :leave }
  }

  lines = split_lines(text)
  ring_line = lines.first_where(line => line.keyword is :ring) else fail missing(:ring)
  shooter_line = lines.first_where(line => line.keyword is :shooter) else fail missing(:shooter)
  var layout = Layout {
    ring_radius: on_line(ring_line, () => {
      [diameter] = ring_line.words else fail ring_line.misused()
      Quantity.ring.parse(diameter) / 2.0
    }),
    marbles: [on_line(shooter_line, () => shooter_line.shooter())],
    allowed_spots: allowed_spots(shooter_line, lines),
  }

  // A goal may name a marble that's further down, so goals go last.
  for line in lines.sorted_by(line => line.keyword is :out | :stay) {
    on_line(line, () => apply(edit layout, line))
  }

  if not layout.marbles[shooter + 1..].any(marble => marble.goal is :leave) {
    fail Mistake { message: "name a marble other than the shooter to knock out, with: out NAME" }
  }

  layout
}

fn allowed_spots(shooter_line: Line, lines: [Line]) -> List<Spot>? {
  arc_lines = lines.filter(line => line.keyword is :arc)
  if shooter_line.is_on_the_edge() {
    return spots_in(arc_lines.map(line => on_line(line, () => line.arc())))
  }

  stray = try arc_lines.first()
  fail Mistake { line: stray.number, message: "an arc needs: shooter NAME edge [SIZE]" }
}

fn missing(keyword: Keyword) -> Mistake {
  Mistake { message: "this line is missing: {keyword.usage}" }
}

// Adds the line's number to any mistake that `step` finds.
fn on_line<T>(line: Line, step: fn() -> T fails Mistake) -> T {
  step() catch mistake { fail Mistake { ..mistake, line: line.number } }
}

// A comment begins at a # that's alone or starts a line, so that a title can be "Card #7".
fn split_lines(text: Str) -> List<Line> {
  var lines = List<Line>()
  for index, whole in text.trim_prefix("\u{feff}").lines() {
    number = index + 1
    var words: List<Text> = whole.words().map(word => "{word}")
    if words.find("#") is some(comment) { words.truncate(comment) }
    if words.is_empty() or words[0].starts_with("#") { continue }

    first = words.remove(0)
    keyword = Keyword.from_name(first) else {
      known = Keyword.all.map(each => each.name).join(", ")
      fail Mistake { line: number, message: "{first} isn't one of: {known}" }
    }

    if not keyword.repeats and lines.any(line => line.keyword == keyword) {
      fail Mistake { line: number, message: "there can be only one {first} line" }
    }

    lines.push(Line { number, keyword, words })
  }

  lines
}

fn apply(edit layout: Layout, line: Line) {
  claim if are_distinct(old layout) { are_distinct(layout) }

  match (line.keyword, line.words[..]) {
    (:ring | :shooter | :arc, _) => {}  // The layout began with these.
    (:title, [_, ..]) => layout.title = line.words.join(" ")
    (:marble, _) => add_marble(edit layout, line.marble())
    (:out, [_, ..]) => for name in line.words { set_goal(edit layout, name, :leave) }
    (:stay, [_, ..]) => for name in line.words { set_goal(edit layout, name, :stay) }
    (:friction, [share]) => layout.friction = Quantity.friction.parse(share)
    (:bounce, [share]) => layout.bounce = Quantity.bounce.parse(share)
    (:speed, [low, high]) => {
      (slowest, fastest) = (parse_speed(low), parse_speed(high))
      if slowest > fastest {
        fail Mistake { message: "the slowest speed must come first" }
      }

      layout = Layout { ..layout, slowest, fastest }
    }
    (:wobble, [degrees, percent]) => {
      layout.aim_wobble = Quantity.aim_wobble.parse(degrees)
      layout.speed_wobble = Quantity.speed_wobble.parse(percent)
    }
    else => fail line.misused()
  }
}

fn add_marble(edit layout: Layout, take marble: Marble) {
  claim if are_distinct(old layout) { are_distinct(layout) }

  for index, other in layout.marbles {
    if other.name == marble.name {
      fail Mistake { message: "two marbles are named {marble.name}" }
    }

    if layout.is_fixed(index) and other.overlaps(marble) {
      fail Mistake { message: "{marble.name} overlaps {other.name}" }
    }
  }

  layout.marbles.push(marble)
}

fn set_goal(edit layout: Layout, name: Str, goal: Goal) {
  claim if are_distinct(old layout) { are_distinct(layout) }

  index = layout.marbles.find_where(marble => marble.name == name)
    else fail Mistake { message: "no marble is named {name}" }

  marble = layout.marbles[index]
  if marble.goal != :free and marble.goal != goal {
    fail Mistake { message: "{name} can't both go out and stay" }
  }

  starts_outside = place_of(marble.start, marble.radius, layout.ring_radius) is :outside
  if goal is :leave and starts_outside and index != shooter {
    fail Mistake { message: "{name} is already outside the ring" }
  }

  layout.marbles[index].goal = goal
}
