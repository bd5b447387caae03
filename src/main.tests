// These tests run the real main on a simulated machine. The layouts and helpers come first, and
// then the tests, by subject.
import file_details
import server/scenarios {
  CommandResult, main_host, read_file, read_file_bytes, run_command, write_file,
}
import ./shared_layouts { row_of_seven }

// ---- Layouts ----

const one_target = "ring 400\nshooter taw 0 -220\nmarble red 0 0\nout red\n"
const one_further = "ring 400\nshooter taw 0 -220\nmarble red 0 60\nout red\n"
const too_weak: Text = one_target + "speed 0.2 0.6\n"

// The pea touches the boulder, so the taw squeezes it.
const squeeze =
  "ring 400\nshooter taw 0 -100 50\nmarble pea 0 0 12\nmarble boulder 0 31 50\nout boulder\n"

const two_birds = """
  ring 400
  shooter taw edge 19
  marble blue -20 -70
  marble red 35 10
  marble green -95 -5
  marble yellow 10 95
  marble violet 110 -60
  out red green
  stay blue yellow violet

  """

// The post blocks the spots from 356 to 4.
const by_a_post = "ring 400\nshooter taw edge\nmarble red 30 60\nmarble post 0 214\nout red\n"

// ---- Helpers ----

// Runs `scene` on a new machine, whose one file is named "layout".
fn with_layout(layout: Str, scene: fn()) {
  scenarios.run(main, autostart: false, files: [("layout", layout)], scene)
}

// Runs the command once, on a new machine. Returns how it ended, and the card if it saved one.
fn run_on(layout: Str, options: Str) -> (CommandResult, Text?) {
  var result = CommandResult {}, card: Text? = none
  with_layout(layout, () => {
    result = run_command("layout card.svg {options}".trim())
    card = read_file("card.svg")
  })

  (result, card)
}

fn result_of(layout: Str, options: Str) -> CommandResult { run_on(layout, options).0 }

fn refusal(message: Str) -> CommandResult {
  CommandResult { exit_code: 2, stderr: "marbles: {message}\n" }
}

// Expects just this account to be printed, and a card to be saved.
fn expect_account(layout: Str, options: Str, exit_code: Int, account: Str) {
  (result, card) = run_on(layout, options)
  expect result == CommandResult { exit_code, stdout: account }
  expect card is not none
}

// Expects just this refusal, and that no card is saved, or changed if there's one already.
fn expect_refusal(layout: Str, options: Str, message: Str) {
  with_layout(layout, () => {
    write_file("old.svg", "<svg/>")
    for card in ["old.svg", "new.svg"] {
      expect run_command("layout {card} {options}".trim()) == refusal(message)
    }

    expect read_file("old.svg") == "<svg/>" and read_file("new.svg") is none
  })
}

// Returns an account's aim and strength, as they're printed.
fn figures_in(account: Str) -> (Str, Str) {
  (between(account, "\nAim ", "°"), between(account, "\nStrength ", " m/s"))
}

fn between(text: Str, start: Str, end: Str) -> Str {
  (text.cut_text(start).1 else panic("the text has its start")).cut_text(end).0
}

// ---- Searching ----

test "the shot that a search prints plays out the same when it's given back" with scenarios {
  found = result_of(one_target, "--samples 200")
  lines = found.stdout.lines()
  expect found.exit_code == 0 and lines[1] == "Successful shot."

  (aim, speed) = figures_in(found.stdout)
  given = result_of(one_target, "--aim {aim} --speed {speed}")
  expect given.exit_code == 0 and given.stdout.lines()[1..] == lines[1..]
}

test "a search that finds nothing says so, and exits with 1" with scenarios {
  (result, card) = run_on(too_weak, "--samples 200")
  expect result.exit_code == 1
  expect result.stdout.lines()[..2]
    == ["None of 200 sampled shots worked. This came nearest.", "This shot fails."]
  expect card is some(saved) and saved.contains("This shot fails")
}

test "the count of samples that worked is printed, and is on the card" with scenarios {
  // At this speed even a thin cut works, but the first sample only grazes the target's edge.
  fast = one_target + "speed 10 10\n"
  expect result_of(fast, "--aim 4.17 --speed 10").exit_code == 1

  counted = "6 of 7 sampled shots worked."
  (result, card) = run_on(fast, "--samples 7")
  expect result.stdout.lines()[0] == counted
  expect card is some(saved) and saved.contains(">{counted}<")
}

// ---- Layouts and options that are taken or refused ----

test "bad input is refused with 2" with scenarios {
  expect_refusal(one_target + "marble blue 5 5\n", "", "layout:5: blue overlaps red")
  with_layout(one_target, () => {
    expect run_command("absent card.svg") == refusal("absent: no such file or folder")
    for options in ["--aim 10", "--aim 400 --speed 1", "--aim 1 --speed nan", "--samples 0"] {
      expect run_command("layout card.svg {options}").exit_code == 2
    }
  })
}

test "a line that lacks its name is refused, and no card is saved" with scenarios {
  (layout, line) = each(
    ("ring 400\nshooter 0 -220 19\nmarble red 0 60\nout red\n", 2),
    ("ring 400\nshooter taw 0 -220 19\nmarble red 0 60\nmarble 30 60 25\nout red\n", 4),
  )
  message = "the name is missing, or else a marble named by a number needs its size"
  expect_refusal(layout, "", "layout:{line}: {message}")
}

test "marbles that overlap by a tenth of a millimeter are refused" with scenarios {
  layout = "ring 400\nshooter taw 0 -220\nmarble red 0 0\nmarble blue 15.9 0\nout red\n"
  expect_refusal(layout, "", "layout:4: blue overlaps red")
}

test "a layout may have comments, come in any order and protect its shooter" with scenarios {
  layout = """
    # For the spring meeting.
    stay taw blue
    out red  # the hard one
    title Card #7
    ring 400
    friction 0.15
    wobble 1 5
    shooter taw 0 -300 19
    marble blue 0 -230
    marble red 6 -120
    """
  expect_account(layout, "--samples 3000", exit_code: 0, """
    94 of 3,000 sampled shots worked.
    Successful shot.
    Aim 358.87°: 1.4 mm left of blue's center.
    Strength 1.779 m/s: enough to roll 1.08 m on its own.
    Works in 63 of 63 tries (aim off by up to 1°, speed by up to 5%).
    1. 0.030 s: taw hits blue at 1.730 m/s
    2. 0.076 s: blue hits red at 1.988 m/s
    taw ends 31 mm inside the line
    blue ends 60 mm inside the line
    red ends 884 mm outside the line

    """)
}

test "a marble may be named by a number if it has its size" with scenarios {
  layout = """
    ring 400
    shooter 1 0 -220 19
    marble 2 0 60 16
    marble 3rd 80 0
    out 2
    stay 3rd
    """
  expect_account(layout, "--aim 0 --speed 1.5", exit_code: 0, """
    The shot was given, not searched for.
    Successful shot.
    Aim 0.00°: straight at 2.
    Strength 1.500 m/s: enough to roll 1.91 m on its own.
    Works in 63 of 63 tries (aim off by up to 0.5°, speed by up to 10%).
    1. 0.181 s: 1 hits 2 at 1.393 m/s
    1 ends 10 mm inside the line
    2 ends 2185 mm outside the line
    3rd stays inside, untouched

    """)
}

test "a marble that leaves by the bottom is told like any other" with scenarios {
  layout = """
    ring 400
    shooter taw 150 180
    marble grey 150 0
    out grey
    """
  expect_account(layout, "--aim 180 --speed 1.5", exit_code: 0, """
    The shot was given, not searched for.
    Successful shot.
    Aim 180.00°: straight at grey.
    Strength 1.500 m/s: enough to roll 1.91 m on its own.
    Works in 63 of 63 tries (aim off by up to 0.5°, speed by up to 10%).
    1. 0.112 s: taw hits grey at 1.434 m/s
    taw ends 42 mm inside the line
    grey ends 1376 mm outside the line

    """)
}

// ---- Saving the card ----

test "the card never replaces the layout" with scenarios {
  with_layout(one_target, () => {
    expect run_command("layout ./layout") == refusal("the card would overwrite the layout")
    expect read_file("layout") == one_target
  })
}

test "a second layout that's given in the card's place is kept" with scenarios {
  with_layout(one_target, () => {
    write_file("weak", too_weak)
    result = run_command("layout weak --samples 10")
    expect read_file("weak") == too_weak
    expect result == refusal("weak: not a card, so it won't be replaced")
  })
}

test "a card replaces an earlier one" with scenarios {
  (_, fresh) = run_on(one_target, "--aim 0 --speed 1")
  with_layout(one_target, () => {
    expect run_command("layout card.svg --aim 180 --speed 1").exit_code == 1
    expect run_command("layout card.svg --aim 0 --speed 1").exit_code == 0
    expect read_file("card.svg") == fresh
  })
}

test "a file is replaced just if it's empty or begins as a card does" (rest: List<u8>)
    with scenarios {
  with_layout(one_target, () => {
    for start in ["", "<", "<sv", "<svg", "<SVG", " <svg", "<?xml?><svg"] {
      for contents in [concat([start]), concat([start, rest])] {
        write_file("kept.svg", contents)
        result = run_command("layout kept.svg --aim 0 --speed 1")
        if contents.is_empty() or contents.starts_with("<svg") {
          expect result.exit_code == 0
          expect read_file("kept.svg") is some(saved) and saved.contains(">Successful shot<")
        } else {
          expect read_file_bytes("kept.svg") == contents
          expect result == refusal("kept.svg: not a card, so it won't be replaced")
        }
      }
    }
  })
}

test "a file that can't be read is left alone, and the run ends with 3" with scenarios {
  with_layout(one_target, () => {
    write_file("sealed", "<svg/>")
    main_host().run_function(() => file_details.chmod("sealed", 0x80))  // It can only be written.
    expect run_command("layout sealed --samples 10")
      == CommandResult { exit_code: 3, stderr: "marbles: sealed: access is denied\n" }
    expect read_file("sealed") == "<svg/>"
  })
}

test "a card that can't be saved ends the run with 3" with scenarios {
  with_layout(one_target, () => {
    result = run_command("layout nowhere/card.svg --samples 10")
    expect result.exit_code == 3 and result.stdout == ""
    expect result.stderr == "marbles: nowhere/card.svg: no such file or folder\n"
    expect read_file("nowhere/card.svg") is none
  })
}

// ---- Knocks at one instant ----

test "in a touching row, the pair that closes fastest knocks first" with scenarios {
  layout = """
    ring 400
    bounce 0.5
    shooter taw 0 -220 19
    marble a 0 30
    marble b 0 46
    marble c 0 62
    out a
    """
  expect_account(layout, "--aim 0 --speed 1.6", exit_code: 0, """
    The shot was given, not searched for.
    Successful shot.
    Aim 0.00°: straight at a.
    Strength 1.600 m/s: enough to roll 2.17 m on its own.
    Works in 54 of 63 tries (aim off by up to 0.5°, speed by up to 10%).
    1. 0.149 s: taw hits a at 1.512 m/s
    2. 0.149 s: a hits b at 1.420 m/s
    3. 0.149 s: b hits c at 1.065 m/s
    4. 0.149 s: taw hits a at 0.309 m/s
    5. 0.149 s: a hits b at 0.379 m/s
    6. 0.149 s: taw hits a at 0.130 m/s
    taw ends 30 mm inside the line
    a ends 20 mm outside the line
    b ends 95 mm outside the line
    c ends 396 mm outside the line

    """)
}

test "of two marbles that are reached at once, the squarer hit comes first" with scenarios {
  layout = """
    ring 400
    shooter taw 0 -220
    marble left -12.8 9.6
    marble right 9.6 12.8
    out right
    stay left
    """
  expect_account(layout, "--aim 0 --speed 0.9", exit_code: 0, """
    The shot was given, not searched for.
    Successful shot.
    Aim 0.00°: 9.6 mm left of right's center.
    Strength 0.900 m/s: enough to roll 0.69 m on its own.
    Works in 40 of 63 tries (aim off by up to 0.5°, speed by up to 10%).
    1. 0.268 s: taw hits right at 0.594 m/s
    2. 0.268 s: taw hits left at 0.445 m/s
    taw ends 191 mm inside the line
    left ends 24 mm inside the line
    right ends 78 mm outside the line

    """)
}

test "in a dead heat, the left marble is hit first" with scenarios {
  layout = """
    ring 400
    shooter taw 0.2 -100
    marble left -7.8 0
    marble right 8.2 0
    out left
    stay right
    """
  expect_account(layout, "--aim 0 --speed 0.7", exit_code: 0, """
    The shot was given, not searched for.
    Successful shot.
    Aim 0.00°: 8.0 mm right of left's center.
    Strength 0.700 m/s: enough to roll 0.42 m on its own.
    Works in 25 of 63 tries (aim off by up to 0.5°, speed by up to 10%).
    1. 0.130 s: taw hits left at 0.540 m/s
    2. 0.130 s: taw hits right at 0.283 m/s
    taw ends 168 mm inside the line
    left ends 19 mm outside the line
    right ends 126 mm inside the line

    """)
}

test "in a dead heat with neither further left, the lower marble is hit first" with scenarios {
  layout = """
    ring 400
    shooter taw -104.6 -7.6
    marble high -4.6 0.4
    marble low -4.6 -15.6
    out low
    stay high
    """
  expect_account(layout, "--aim 90 --speed 0.8", exit_code: 0, """
    The shot was given, not searched for.
    Successful shot.
    Aim 90.00°: 8.0 mm left of low's center.
    Strength 0.800 m/s: enough to roll 0.54 m on its own.
    Works in 32 of 63 tries (aim off by up to 0.5°, speed by up to 10%).
    1. 0.112 s: taw hits low at 0.636 m/s
    2. 0.112 s: taw hits high at 0.334 m/s
    taw ends 163 mm inside the line
    high ends 110 mm inside the line
    low ends 106 mm outside the line

    """)
}

test "a row of 15.9 mm marbles touches, and passes the knock on in turn" with scenarios {
  expect_account(row_of_seven, "--aim 0 --speed 1.5", exit_code: 0, """
    The shot was given, not searched for.
    Successful shot.
    Aim 0.00°: straight at a.
    Strength 1.500 m/s: enough to roll 1.91 m on its own.
    Works in 63 of 63 tries (aim off by up to 0.5°, speed by up to 10%).
    1. 0.139 s: taw hits a at 1.418 m/s
    2. 0.139 s: a hits b at 1.699 m/s
    3. 0.139 s: b hits c at 1.614 m/s
    4. 0.139 s: c hits d at 1.533 m/s
    5. 0.139 s: d hits e at 1.457 m/s
    6. 0.139 s: e hits f at 1.384 m/s
    7. 0.139 s: f hits g at 1.315 m/s
    8. 0.139 s: taw hits a at 0.338 m/s
    9. 0.139 s: a hits b at 0.409 m/s
    10. 0.139 s: b hits c at 0.392 m/s
    11. 0.139 s: c hits d at 0.377 m/s
    12. 0.139 s: d hits e at 0.361 m/s
    13. 0.139 s: e hits f at 0.347 m/s
    14. 0.139 s: taw hits a at 0.084 m/s
    15. 0.139 s: a hits b at 0.106 m/s
    16. 0.139 s: b hits c at 0.105 m/s
    17. 0.139 s: c hits d at 0.104 m/s
    18. 0.139 s: d hits e at 0.103 m/s
    19. 0.139 s: taw hits a at 0.025 m/s
    20. 0.139 s: a hits b at 0.034 m/s
    21. 0.139 s: b hits c at 0.037 m/s
    22. 0.139 s: c hits d at 0.039 m/s
    23. 0.139 s: taw hits a at 0.010 m/s
    24. 0.139 s: a hits b at 0.017 m/s
    25. 0.139 s: b hits c at 0.020 m/s
    26. 0.139 s: taw hits a at 0.007 m/s
    27. 0.139 s: a hits b at 0.012 m/s
    28. 0.139 s: taw hits a at 0.005 m/s
    29. 0.195 s: g hits far at 1.177 m/s
    taw ends 180 mm inside the line
    a ends 184 mm inside the line
    b ends 167 mm inside the line
    c ends 150 mm inside the line
    d ends 131 mm inside the line
    e ends 101 mm inside the line
    f ends 4 mm outside the line
    g ends 2 mm outside the line
    far ends 1010 mm outside the line

    """)
}

// ---- Jams ----

test "two pairs may knock exactly 100 times each, and a try that jams didn't work" with scenarios {
  result = result_of(squeeze + "bounce 0.5\nwobble 0 10\n", "--aim 0 --speed 1.13")
  lines = result.stdout.lines()
  expect result.exit_code == 0
  expect lines[..2] == ["The shot was given, not searched for.", "Successful shot."]
  expect lines[4] == "Works in 45 of 63 tries (aim off by up to 0°, speed by up to 10%)."
  expect result.stdout.count("taw hits pea") == 100
    and result.stdout.count("pea hits boulder") == 100
  expect lines[204..] == [
    "200. 0.062 s: pea hits boulder at 0.000 m/s",
    "taw ends on the line",
    "pea ends 44 mm outside the line",
    "boulder ends 57 mm outside the line",
  ]
}

test "a given shot that jams is refused, and no card is saved or changed" with scenarios {
  expect_refusal(
    squeeze + "bounce 0.5\nwobble 0 10\n",
    "--aim 0 --speed 1.19",
    "this shot jams: taw and pea knock more than 100 times",
  )
}

test "samples that jam are counted on a second line, which is on the card too" with scenarios {
  (samples, exit_code, heading) = each(
    (
      12,
      0,
      [
        "4 of 12 sampled shots worked.",
        "Jammed: 3 (the same two marbles knocked over 100 times).",
        "Successful shot.",
        "Aim 12.31°: 21.3 mm right of pea's center.",
        "Strength 1.003 m/s: enough to roll 0.85 m on its own.",
        "Works in 44 of 63 tries (aim off by up to 0.5°, speed by up to 10%).",
      ],
    ),
    (
      4,
      1,
      [
        "None of 4 sampled shots worked. This came nearest.",
        "Jammed: 1 (the same two marbles knocked over 100 times).",
        "This shot fails.",
        "Aim 349.43°: 18.3 mm left of pea's center.",
        "Strength 0.682 m/s: enough to roll 0.40 m on its own.",
        "Works in 0 of 63 tries (aim off by up to 0.5°, speed by up to 10%).",
      ],
    ),
  )
  (result, card) = run_on(squeeze + "bounce 0.3\n", "--samples {samples}")
  expect result.exit_code == exit_code and result.stdout.lines()[..6] == heading
  for line in heading[..2] { expect card is some(saved) and saved.contains(">{line}<") }
}

test "a search in which every sample jams is refused, and no card is saved or changed"
    with scenarios {
  layout = """
    ring 600
    shooter taw 0 -220 60
    marble near 0 0 60
    marble pea 0 32.5 5
    marble far 0 65 60
    out far
    """
  message = "every sampled shot jams: the same two marbles knock more than 100 times"
  expect_refusal(layout, "--samples 1", message)
}

// ---- Shooting from the edge ----

test "--spot searches from just that spot" with scenarios {
  expect_account(two_birds, "--spot 291 --samples 2000", exit_code: 0, """
    91 of 2,000 sampled shots worked.
    Successful shot.
    Spot 291°: set taw down at x -196.5, y 75.4.
    Aim 123.84°: 10.3 mm left of green's center.
    Strength 1.365 m/s: enough to roll 1.58 m on its own.
    Works in 63 of 63 tries (aim off by up to 0.5°, speed by up to 10%).
    1. 0.086 s: taw hits green at 1.065 m/s
    2. 0.237 s: taw hits red at 0.735 m/s
    taw ends 129 mm inside the line
    blue stays inside, untouched
    red ends 477 mm outside the line
    green ends 1130 mm outside the line
    yellow stays inside, untouched
    violet stays inside, untouched

    """)
}

test "--spot with --aim and --speed replays that shot" with scenarios {
  layout = two_birds + "arc 280 10\narc 90 90"
  expect_account(layout, "--spot 291 --aim 123.89 --speed 1.287", exit_code: 0, """
    The shot was given, not searched for.
    Successful shot.
    Spot 291°: set taw down at x -196.5, y 75.4.
    Aim 123.89°: 10.1 mm left of green's center.
    Strength 1.287 m/s: enough to roll 1.41 m on its own.
    Works in 63 of 63 tries (aim off by up to 0.5°, speed by up to 10%).
    1. 0.091 s: taw hits green at 1.005 m/s
    2. 0.255 s: taw hits red at 0.670 m/s
    taw ends 137 mm inside the line
    blue stays inside, untouched
    red ends 368 mm outside the line
    green ends 981 mm outside the line
    yellow stays inside, untouched
    violet stays inside, untouched

    """)
}

test "a spot may touch a marble, and is told for a miss too" with scenarios {
  layout = "ring 400\nshooter taw edge\nmarble red -193 0\nmarble blue 60 0\nout blue\nstay red"
  expect_account(layout, "--spot 270 --aim 90 --speed 0.4", exit_code: 1, """
    The shot was given, not searched for.
    This shot fails.
    Spot 270°: set taw down at x -209.0, y 0.0.
    Aim 90.00°: straight at red.
    Strength 0.400 m/s: enough to roll 0.14 m on its own.
    Works in 0 of 63 tries (aim off by up to 0.5°, speed by up to 10%).
    1. 0.000 s: taw hits red at 0.400 m/s
    taw ends just outside the line
    red ends 122 mm inside the line
    blue stays inside, untouched (not as asked)

    """)
}

test "the one spot that a marble leaves open gets every sample" with scenarios {
  expect_account("arc 355 3\narc 2 4\n" + by_a_post, "--samples 500", exit_code: 0, """
    31 of 500 sampled shots worked.
    Successful shot.
    Spot 355°: set taw down at x -18.2, y 208.2.
    Aim 163.58°: 4.3 mm right of red's center.
    Strength 0.955 m/s: enough to roll 0.77 m on its own.
    Works in 63 of 63 tries (aim off by up to 0.5°, speed by up to 10%).
    1. 0.154 s: taw hits red at 0.832 m/s
    taw ends 148 mm inside the line
    red ends 291 mm outside the line

    """)
}

test "a spot that's found gives the same shot when it's typed in or fixed" with scenarios {
  layout = each(two_birds + "", by_a_post + "arc 340 20", by_a_post + "speed 0.2 0.4")
  found = result_of(layout, "--samples 400")
  var lines = found.stdout.lines()
  ["Spot", spot, _, _, _, _, "x", x, "y", y] = lines[2].words().list() else panic("a spot's line")
  (aim, speed) = figures_in(found.stdout)
  shot = "--aim {aim} --speed {speed}"

  given = result_of(layout, "--spot {spot.trim_suffix("°:")} {shot}")
  expect given.exit_code == found.exit_code and given.stdout.lines()[1..] == lines[1..]

  place = "{x.trim_suffix(",")} {y.trim_suffix(".")}"
  fixed = result_of(layout.replace("edge", place).replace("arc 340 20", ""), shot)
  _ = lines.remove(2)
  expect fixed.exit_code == found.exit_code and fixed.stdout.lines()[1..] == lines[1..]
}

test "a mistake about spots is refused, and no card is saved" with scenarios {
  (layout, options, message) = each(
    (
      by_a_post + "arc 0 360",
      "",
      "layout:6: an arc's end must be a whole number from 0 to 359, not 360",
    ),
    (one_target + "arc 0 90", "", "layout:5: an arc needs: shooter NAME edge [SIZE]"),
    (one_target + "", "--spot 180", "--spot needs: shooter NAME edge [SIZE]"),
    (
      two_birds + "",
      "--aim 123.89 --speed 1.287",
      "--aim needs --spot too, since the shooter is on the edge",
    ),
    (
      by_a_post + "arc 90 90",
      "--aim 270 --speed 1",
      "--aim needs --spot too, since the shooter is on the edge",
    ),
    (by_a_post + "arc 355 3\narc 2 4", "--spot 180", "spot 180 is outside every arc"),
    (by_a_post + "arc 355 3\narc 2 4", "--spot 1", "on spot 1, the shooter would overlap post"),
    (
      by_a_post + "arc 1 1",
      "--spot 1 --aim 0 --speed 1",
      "on spot 1, the shooter would overlap post",
    ),
    (
      by_a_post + "marble peg 16 214",
      "--spot 2",
      "on spot 2, the shooter would overlap post and peg",
    ),
    (
      by_a_post + "arc 356 3\narc 2 4",
      "",
      "no room for the shooter: it would overlap a marble on every allowed spot",
    ),
  )
  expect_refusal(layout, options, message)
}

test "--spot takes only a whole number from 0 to 359" with scenarios {
  for word in ["360", "-1", "1.5", "top", "4294967296", "99999999999999999999"] {
    (result, card) = run_on(two_birds, "--spot {word}")
    expect result.exit_code == 2 and result.stdout == "" and card is none
    expect result.stderr.contains("must be a whole number from 0 to 359")
  }
}

// ---- Round figures ----

test "--round gives a typed shot with one decimal, and changes no other line" with scenarios {
  layout = two_birds.replace("edge", "-40 -225")
  rounded = """
    The shot was given, not searched for.
    Successful shot.
    Aim 13.2°: 15.9 mm right of blue's center.
    Strength 1.5 m/s: enough to roll 1.91 m on its own.
    Works in 17 of 63 tries (aim off by up to 0.5°, speed by up to 10%).
    1. 0.101 s: taw hits blue at 0.598 m/s
    2. 0.166 s: taw hits red at 1.052 m/s
    3. 0.225 s: blue hits green at 0.598 m/s
    taw ends 360 mm outside the line
    blue ends 62 mm inside the line
    red ends 1129 mm outside the line
    green ends 123 mm outside the line
    yellow stays inside, untouched
    violet stays inside, untouched

    """
  expect_account(layout, "--aim 13.2 --speed 1.5 --round", exit_code: 0, rounded)

  fine = rounded.replace("13.2°", "13.20°").replace("1.5 m/s", "1.500 m/s")
  expect_account(layout, "--aim 13.2 --speed 1.5", exit_code: 0, fine)
}

test "--round plays the rounded shot, and not the one that was typed" with scenarios {
  shot = each("123.9 --speed 1.3", "123.85 --speed 1.25", "123.949 --speed 1.3499")
  expect_account(two_birds, "--round --spot 291 --aim {shot}", exit_code: 0, """
    The shot was given, not searched for.
    Successful shot.
    Spot 291°: set taw down at x -196.5, y 75.4.
    Aim 123.9°: 10.1 mm left of green's center.
    Strength 1.3 m/s: enough to roll 1.44 m on its own.
    Works in 63 of 63 tries (aim off by up to 0.5°, speed by up to 10%).
    1. 0.090 s: taw hits green at 1.017 m/s
    2. 0.253 s: taw hits red at 0.678 m/s
    taw ends 136 mm inside the line
    blue stays inside, untouched
    red ends 381 mm outside the line
    green ends 1010 mm outside the line
    yellow stays inside, untouched
    violet stays inside, untouched

    """)
}

test "a shot that works only until it's rounded is a miss" with scenarios {
  expect result_of(one_target, "--aim 0 --speed 0.74").exit_code == 0
  expect_account(one_target, "--aim 0 --speed 0.74 --round", exit_code: 1, """
    The shot was given, not searched for.
    This shot fails.
    Aim 0.0°: straight at red.
    Strength 0.7 m/s: enough to roll 0.42 m on its own.
    Works in 18 of 63 tries (aim off by up to 0.5°, speed by up to 10%).
    1. 0.340 s: taw hits red at 0.500 m/s
    taw ends 177 mm inside the line
    red ends just inside the line (not as asked)

    """)
}

test "--round gives a full turn as 0.0, and keeps a whole number's decimal" with scenarios {
  expect_account(one_further, "--aim {each("360", "359.95")} --speed 2 --round", exit_code: 0, """
    The shot was given, not searched for.
    Successful shot.
    Aim 0.0°: straight at red.
    Strength 2.0 m/s: enough to roll 3.40 m on its own.
    Works in 63 of 63 tries (aim off by up to 0.5°, speed by up to 10%).
    1. 0.135 s: taw hits red at 1.921 m/s
    taw ends 140 mm inside the line
    red ends 2680 mm outside the line

    """)
}

test "a search with --round takes the one tenth in the speed line" with scenarios {
  layout =
    "ring 3048\nshooter taw edge 5\narc 270 270\nmarble red 1480 0 5\nout red\nspeed 2.45 2.55\n"
  expect_account(layout, "--samples 1 --round", exit_code: 0, """
    1 of 1 sampled shots worked.
    Successful shot.
    Spot 270°: set taw down at x -1527.5, y 0.0.
    Aim 90.0°: straight at red.
    Strength 2.5 m/s: enough to roll 5.31 m on its own.
    Works in 21 of 63 tries (aim off by up to 0.5°, speed by up to 10%).
    1. 1.448 s: taw hits red at 1.648 m/s
    taw ends 41 mm inside the line
    red ends 2035 mm outside the line

    """)
}

test "a search with --round is refused if the speed line has no whole tenth" with scenarios {
  expect_refusal(
    one_further + "speed {each("1.21 1.29", "1.201 1.299", "0.01 0.099")}",
    "--round",
    "--round needs a whole tenth of a m/s within the layout's speed line",
  )
}

test "a typed shot with --round needn't be in the speed line, and is at least 0.1 m/s"
    with scenarios {
  layout = one_further + "speed 1.21 1.29"
  expect_account(layout, "--round --aim 0.5 --speed {each("0.1", "0.01")}", exit_code: 1, """
    The shot was given, not searched for.
    This shot fails.
    Aim 0.5°: at no marble in reach.
    Strength 0.1 m/s: enough to roll 0.01 m on its own.
    Works in 0 of 63 tries (aim off by up to 0.5°, speed by up to 10%).
    taw ends 4 mm outside the line
    red stays inside, untouched (not as asked)

    """)
}

test "round figures that are found are on the card, and give the same shot when they're typed in"
    with scenarios {
  (layout, spot) = each(
    (one_target + "", ""),
    (too_weak + "", ""),
    (squeeze + "bounce 0.3", ""),
    (two_birds + "arc 291 291", " --spot 291"),
  )
  (found, some(card)) = run_on(layout, "--samples 100 --round") else panic("a card was saved")
  (aim, speed) = figures_in(found.stdout)
  expect aim.cut('.').1?.size == 1 and speed.cut('.').1?.size == 1
  expect card.contains("bold'>{aim}°</text>") and card.contains("bold'>{speed} m/s</text>")

  // Without --round, the figures gain only zeros.
  given = result_of(layout, "--aim {aim} --speed {speed}{spot}")
  told = given.stdout
    .replace("Aim {aim}0°", "Aim {aim}°")
    .replace("Strength {speed}00 ", "Strength {speed} ")
    .trim_prefix("The shot was given, not searched for.")
  expect given.exit_code == found.exit_code and found.stdout.ends_with(told)
}

test "--help mentions --round" with scenarios {
  with_layout(one_target, () => { expect run_command("--help").stdout.contains("  --round ") })
}
