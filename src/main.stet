// The command: reads a layout, finds a shot or takes the one that's given, and saves its card.
import cli
import io
import printf
import system
import ./account
import ./attempt { Attempt }
import ./audit { is_sound }
import ./card
import ./edge { is_open, marbles_on, open_spots, set_down }
import ./judge { all_goals_met }
import ./layout { Layout, Spot, parse_spot, shooter }
import ./layout_file { Mistake }
import ./physics { play }
import ./run { jam_limit }
import ./sampling { SampleCount, speed_count }
import ./search
import ./shot { Precision, Shot }

// The one way that a file is changed is by saving a card, which first looks at what's there.
claim never uses files except [files.read, io.save]
claim never uses io.save except [save_card]

type Degrees = F64 where 0.0 <= it <= 360.0, "must be from 0 to 360"
type MetersASecond = F64 where 0.01 <= it <= 10.0, "must be from 0.01 to 10"

// A plain Spot would do, but the message for `--spot 1.5` wouldn't give the range.
type SpotOption { degrees: Spot }

SpotOption is Shown {
  fn text(self) -> Text { "{@degrees}" }
}

SpotOption is FromText {
  misfit = "must be a whole number from 0 to 359"
  fn read(text: Str) -> SpotOption? { SpotOption { degrees: try parse_spot(text) } }
}

// Finds a trick shot for a ring of marbles, saves its card as an SVG and prints its account.
data Options {
  layout: cli.File,
  card: cli.File,
  samples: SampleCount = 20_000,  // how many shots to try
  spot: SpotOption?,  // start an edge shooter only here (clockwise from the top)
  aim: Degrees?,  // skip the search, and shoot this way (clockwise from the top)
  speed: MetersASecond?,  // the speed in m/s that goes with --aim
  round: Bool,  // shoot only in whole tenths, so the aim and the strength have one decimal
} where (aim is none) == (speed is none), "--aim and --speed go together"

Options is cli.Cli {
  layout as "LAYOUT",
  card as "CARD",
  spot as "--spot DEGREES",
  aim as "--aim DEGREES",
  speed as "--speed SPEED"
}

fn Options.precision(self) -> Precision {
  if @round { :tenths } else { :fine }
}

table Exit    | code: u8 {
  success     | 0
  no_success  | 1
  bad_input   | 2
  lost_output | 3
}

// The command fails in two ways. This is bad input, and an `io.Error` that gets as far as main
// means that the card can't be saved.
type Refusal { message: Text }

fn bad_input(message: Str) -> Refusal { Refusal { message } }

fn read_layout(file: cli.File) -> Layout {
  text = io.read_text(file.path()) catch e { fail bad_input(e.unquoted()) }
  layout_file.parse(text) catch mistake {
    place = if mistake.line is some(line) { "{file.text()}:{line}" } else { "{file.text()}" }
    fail bad_input("{place}: {mistake.message}")
  }
}

// Returns the spots that the shot may start from.
fn pick_spots(options: Options, layout: Layout) -> List<Spot?> {
  claim if succeeds { not result.is_empty() }
  claim if succeeds {
    every spot: Spot? {
      result.has(spot)
        == (is_open(layout, spot) and (options.spot is none or spot == options.spot?.degrees))
    }
  }

  if options.spot is some(option) {
    check_spot(layout, option.degrees)
    return [option.degrees]
  }

  if options.aim is not none and not layout.is_fixed(shooter) {
    fail bad_input("--aim needs --spot too, since the shooter is on the edge")
  }

  spots = open_spots(layout)
  if spots.is_empty() {
    fail bad_input("no room for the shooter: it would overlap a marble on every allowed spot")
  }

  spots
}

fn check_spot(layout: Layout, spot: Spot) {
  claim succeeds == is_open(layout, spot)

  allowed = layout.allowed_spots else fail bad_input("--spot needs: shooter NAME edge [SIZE]")
  if not allowed.has(spot) { fail bad_input("spot {spot} is outside every arc") }

  names = marbles_on(layout, spot).map(marble => marble.name)
  if not names.is_empty() {
    fail bad_input("on spot {spot}, the shooter would overlap {names.join(" and ")}")
  }
}

fn check_card_path(options: Options) {
  if io.is_same_file(options.layout.path(), options.card.path()) {
    fail bad_input("the card would overwrite the layout")
  }

  check_replaceable(options.card)
}

const card_start = "<svg"

// False for an ordinary file that's neither empty nor an SVG. Nothing else is opened, since reading
// a pipe or a device could wait forever.
fn is_replaceable(path: Path) -> Bool {
  claim never uses files except [files.read]
  claim if succeeds { io.stat(path) returned _ }
  claim every contents: List<u8> {
    every io.stat(_) returned found {
      if succeeds and io.holds(path.display(), contents) {
        result == (found?.kind != :file or contents.is_empty() or contents.starts_with("<svg"))
      }
    }
  }

  if io.stat(path)?.kind != :file { return true }

  var start = List.filled(card_start.size, u8(0))
  size = io.open(path).read_at(0, edit start)
  size == 0 or start[..size] == card_start.bytes
}

fn check_replaceable(file: cli.File) {
  if not is_replaceable(file.path()) {
    fail bad_input("{file.text()}: not a card, so it won't be replaced")
  }
}

// A search can take minutes, and a file may have turned up since it began, so this looks again.
fn save_card(file: cli.File, svg: Str) {
  claim before io.save(path, _) { last is_replaceable(path) returned true }

  check_replaceable(file)
  io.save(file.path(), svg)
}

// Returns the shot, and a line or two that say where it came from.
fn pick_shot(options: Options, layout: Layout, spots: [Spot?]) -> (Shot, List<Text>) {
  claim if options.aim is some(degrees) and options.speed is some(speed) {
    succeeds
      and result.0 == Shot.nearest(degrees, speed, options.spot?.degrees, options.precision())
  }

  claim if options.aim is none
      and search.best_shot(layout, options.samples, spots, options.precision()) returns found {
    if found is some(best) {
      succeeds and result == (best.shot, account.search_summary(best, options.samples))
    } else {
      fails
    }
  }

  claim if succeeds { result.0.fits(options.precision()) }

  // Rounding never takes a searched strength outside the layout's `speed` line.
  claim if succeeds and options.aim is none { layout.slowest <= result.0.speed <= layout.fastest }

  precision = options.precision()
  if options.aim is some(degrees) and options.speed is some(speed) {
    shot = Shot.nearest(degrees, speed, options.spot?.degrees, precision)
    return (shot, account.given_summary())
  }

  if speed_count(layout, precision) == 0 {
    fail bad_input("--round needs a whole tenth of a m/s within the layout's speed line")
  }

  found = search.best_shot(layout, options.samples, spots, precision) else fail bad_input(
    "every sampled shot jams: the same two marbles knock more than {jam_limit} times"
  )

  (found.shot, account.search_summary(found, options.samples))
}

// Prints each line once and in order, and nothing else.
fn print_account(origin: [Text], lines: [Text]) {
  claim io.printed()
    == origin.flat_map(line => "{line}\n".bytes)
      + lines.flat_map(line => "{printf.replace_control_chars(line)}\n".bytes)

  for line in origin { Console.print(line) }
  for line in lines { Console.print(printf.replace_control_chars(line)) }
}

fn make_card(options: Options) -> Exit {
  // The card is of the shot that was picked for the layout that was read, and it passed the audit.
  claim before card.draw(drawn, caption) {
    any read_layout(_) returned given {
      identical(drawn.layout, set_down(given, drawn.shot.spot))
        and pick_spots(options, given) returns spots
        and pick_shot(options, given, spots) returns picked
        and picked.0 == drawn.shot
        and picked.1 == caption
    }
  }

  claim before card.draw(drawn, _) {
    identical(drawn.run, play(drawn.layout, drawn.shot.velocity()))
      and is_sound(drawn.layout, drawn.run)
  }

  claim before card.draw(drawn, _) {
    options.spot is none or drawn.shot.spot == options.spot?.degrees
  }

  // With --round, the shot that's played and judged is itself in whole tenths.
  claim before card.draw(drawn, _) {
    (drawn.precision is :tenths) == options.round
      and if options.round {
        drawn.shot.aim % 10 == 0 and drawn.shot.speed % 100 == 0 and drawn.shot.speed >= 100
      }
  }

  claim before io.save(_, contents) {
    any card.draw(_, _) returned svg { contents == svg.bytes }
  }

  claim if succeeds { io.save returned _ }

  // Nobody waits for a search only to be told that the card can't go there.
  claim before pick_shot(_, _, _) { is_replaceable(options.card.path()) returned true }

  // What's printed, and the exit code, are about that same shot.
  claim before print_account(heading, lines) {
    any card.draw(drawn, caption) returned _ {
      heading == caption and lines == account.report(drawn)
    }
  }

  claim if succeeds { print_account.calls.size == 1 and card.draw.calls.size == 1 }
  claim if succeeds {
    any card.draw(drawn, _) returned _ {
      (result is :success) == all_goals_met(drawn.layout, drawn.run)
    }
  }

  layout = read_layout(options.layout)
  spots = pick_spots(options, layout)
  check_card_path(options)
  (shot, origin) = pick_shot(options, layout, spots)
  attempt = Attempt(layout, shot, options.precision()) catch jam {
    pair = "{jam.striker} and {jam.struck}"
    fail bad_input("this shot jams: {pair} knock more than {jam_limit} times")
  }

  save_card(options.card, card.draw(attempt, origin))
  print_account(origin, account.report(attempt))
  if attempt.is_success { :success } else { :no_success }
}

fn complain(exit: Exit, message: Str) -> u8 {
  io.report(exit.code, "marbles: {system.unquoted_line(message)}")
}

fn main() -> u8 {
  options = cli.read<Options>("marbles") catch e { return cli.report(e) }
  exit = make_card(options) catch failure {
    return match failure {
      Refusal(refusal) => complain(:bad_input, refusal.message)
      io.Error(e) => complain(:lost_output, e.unquoted())
    }
  }

  exit.code
}
