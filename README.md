# Marbles in a Chalk Ring

This command finds trick shots for a game of marbles. You describe a ring of marbles, and say which should
leave it and which must stay. The command tries thousands of shots, and picks a successful one that best
survives being slightly misjudged. It prints an account of that shot, and saves a card to hand out: an
animated SVG with a slow replay and a numbered list of what hit what.

## An example

The layout in examples/two-birds.txt has a 400 mm ring, five marbles in it, and a 19 mm shooter named taw
just below it. Red and green have to be knocked out, and the other three must stay in.

    title Two Birds, One Taw
    ring 400

    shooter taw -40 -225 19
    marble blue -20 -70
    marble red 35 10
    marble green -95 -5
    marble yellow 10 95
    marble violet 110 -60

    out red green
    stay blue yellow violet

Build the command, and give it the layout and a name for the card:

    stet build -o marbles
    ./marbles examples/two-birds.txt card.svg

It takes under a second, and prints this account:

    42 of 20,000 sampled shots worked.
    Successful shot.
    Aim 13.22°: 16.0 mm right of blue's center.
    Strength 1.530 m/s: enough to roll 1.99 m on its own.
    Works in 18 of 63 tries (aim off by up to 0.5°, speed by up to 10%).
    1. 0.099 s: taw hits blue at 0.601 m/s
    2. 0.162 s: taw hits red at 1.102 m/s
    3. 0.223 s: blue hits green at 0.590 m/s
    taw ends 350 mm outside the line
    blue ends 49 mm inside the line
    red ends 1260 mm outside the line
    green ends 113 mm outside the line
    yellow stays inside, untouched
    violet stays inside, untouched

The aim is in degrees clockwise from the top of the card. The 63 tries are the same shot with its aim and its
strength a little off, so the more of them work, the easier the shot is. Each numbered line is a knock, with
its time and how fast the two marbles were closing. Open card.svg in a browser to watch the replay.

Marbles here roll straight on level ground, slow at a steady rate and weigh according to their volume. Spin
and hopping aren't modeled, and the tries never misplace a marble, so try a card on real ground before you
hand it out.

## Running it

The command is `marbles LAYOUT CARD`, and options change how the shot is chosen:

    ./marbles examples/ringer.txt card.svg --samples 200000           # search harder
    ./marbles examples/two-birds.txt card.svg --aim 13.2 --speed 1.5  # replay a shot of your own, in m/s
    ./marbles examples/two-birds-edge.txt card.svg                    # find where to shoot from too
    ./marbles examples/two-birds.txt card.svg --round                 # give figures with one decimal

A search tries 20,000 samples unless you say otherwise. It compares the first successes that it finds, up to
one for every 20 samples. If no sample works, the card shows the nearest miss and says that it fails. A shot
that wasn't sampled may still work, so try more samples. Marbles that touch knock many times, so a packed rack
of 15 takes about 15 seconds and one of 100 takes minutes. Lower `--samples` there.

The command exits with 0 for a successful shot, 1 if the card shows a miss, 2 for bad input or a
[jam](#jams), and 3 if the card can't be saved.

A card replaces a file only if that's empty or begins with `<svg`, as every card does. Any other is left
alone, with exit code 2, or 3 if it can't be read to find out. A link counts as what it leads to. So an SVG of
your own at CARD can be replaced, even though it isn't a card. The command looks at CARD before the search and
again just before it saves, but a file that another program puts there after that can be replaced too.

## Writing a layout

Lengths are in millimeters from the ring's center, with x to the right and y up. Lines go in any order.

| Line | Meaning | Default | Range |
|-|-|-|-|
| `ring DIAMETER` | The chalk ring | required | 50 to 10000 |
| `shooter NAME X Y [SIZE]` | The marble that's shot, and from where | required | as for `marble` |
| `shooter NAME edge [SIZE]` | The same, from any open spot on the edge | | |
| `arc FROM TO` | Spots that an edge shooter is allowed | all 360 | whole numbers, 0 to 359 |
| `marble NAME X Y [SIZE]` | Another marble. It may touch others, but not overlap | size 16 | X and Y within 10000, size 5 to 60 |
| `out NAME...` | Targets, which must end wholly outside | required | |
| `stay NAME...` | Protected marbles, which must end wholly inside | | |
| `title WORDS` | The card's heading | Trick shot | |
| `friction SHARE` | Rolling resistance, as a share of gravity | 0.06 | 0.005 to 1 |
| `bounce SHARE` | The share of their closing speed at which marbles part | 0.9 | 0 to 1 |
| `speed SLOWEST FASTEST` | The strengths to try, in m/s, read to the nearest mm/s | 0.2 2.5 | 0.01 to 10 |
| `wobble DEGREES PERCENT` | How far the aim and the strength may be misjudged | 0.5 10 | up to 45 and 50 |

A marble that stops on the chalk is neither in nor out, so it spoils the shot if it's a target or protected.

A marble that's named by a number needs its size, as in `marble 2 0 60 16`. A `shooter` or `marble` line with
just three words after its keyword, all of them numbers, may have lost its name, so it's refused with exit
code 2. `shooter 1 edge` is fine.

These names have their own color, in capitals too: red, blue, green, yellow, violet, orange, teal, pink, lime,
brown, purple, gray or grey, black, white, gold and silver. A marble with any other name is handed a color
that none of the layout's names asks for.

## Shooting from the edge

Write `shooter taw edge`, with or without a size, and the search finds the shooter's place too.

A **spot** is a whole number of degrees from 0 to 359, clockwise from the top, seen from the ring's center.
The shooter sits there 1 mm clear of the chalk. Its x and y are rounded to 0.1 mm, and the shot starts from
exactly there. If a wall is in the way, `arc FROM TO` allows only the spots from FROM clockwise to TO, both
included. So `arc 350 10` passes the top, and `arc 90 90` is one spot. Several arcs add up. A spot is **open**
if it's allowed and the shooter overlaps no marble there. Touching is fine.

`--samples` is still the total. It's shared evenly among the open spots, and their shots all compete under
the same rules. Misjudged tries keep the shot's spot. With all 360 open, each gets only 55 or 56 samples by
default, so for a hard layout raise `--samples`, or search a promising spot alone with `--spot`:

    ./marbles examples/two-birds-edge.txt card.svg --spot 291                             # only this spot
    ./marbles examples/two-birds-edge.txt card.svg --spot 291 --aim 123.89 --speed 1.287  # replay a shot

With one open spot, the search is just that of a shooter fixed there. The account has a line for the spot,
after the verdict:

    Successful shot.
    Spot 291°: set taw down at x -196.5, y 75.4.

The card gives those numbers above the aim, and a blue band in its picture marks the allowed stretches of
the edge. You get the same shot again by typing in its spot, aim and strength, or by fixing the shooter at
that x and y.

These are refused with exit code 2, before any search:
- a spot or an arc's end that isn't a whole number from 0 to 359
- `arc` or `--spot` with a fixed shooter
- `--aim` without `--spot`, for an edge shooter
- a `--spot` that's outside every arc, or on a marble
- a layout with no open spot

## Round figures

With `--round`, the account and the card give the aim and the strength with one decimal each:

    Aim 13.2°: 15.9 mm right of blue's center.
    Strength 1.5 m/s: enough to roll 1.91 m on its own.

It goes with every other option, and the other numbers keep their decimals. The shot itself is rounded,
so the verdict, the knocks and the tries are those of the figures that you hand out.

- A search samples only whole tenths of a degree and of a m/s, within the layout's `speed` line. So it may
  pick another shot than it would without `--round`, or find none if only a finer one works. There are far
  fewer such shots, so one may be sampled, and counted, many times.
- If the `speed` line has no whole tenth, as with `speed 1.21 1.29`, a search is refused with exit code 2.
- `--aim` and `--speed` go to the nearer tenth, and a half goes up. 360.0° is 0.0°, and the least strength
  is 0.1 m/s. A shot that only just works can miss once it's rounded, and the card then says so.

## Knocks at one instant

In a touching row, or when a marble reaches two others together, several knocks come at one instant. They're
played one pair at a time, and each is listed. The pair that closes fastest goes first. In a dead heat it's
the leftmost pair, and then the lowest, going by the point halfway between its two centers. The same two
marbles can knock again in that instant if a third has hit one of them.

- Two knocks are at **one instant** if, when the first comes, the other pair is closing and has no more than
  0.0000001 mm left to go. So marbles that touch by the layout's figures are touching, whatever their
  decimals. With little bounce, a hard shot can also press loose marbles that close. Across any wider gap the
  knock comes later, even if the account's times look the same.
- Knocks at one instant are a **dead heat** if they close within 0.00001 mm/s of the fastest. Those within
  0.0000001 mm of the leftmost count as just as far left.

The replay pauses for 0.6 s at each of the first ten instants that have knocks, however many each has.

## Jams

A shot jams if the same two marbles knock more than 100 times in it, whichever hits the other. That
happens when a small marble is squeezed between much larger ones, and in a packed rack with little bounce.
A jammed shot is played no further. It's never a success or the nearest miss, and a misjudged try that
jams is one that didn't work. If any samples jam, the second line of the account and the card counts them:

    4 of 12 sampled shots worked.
    Jammed: 3 (the same two marbles knocked over 100 times).

If the shot that you gave jams, or every sample does, the command exits with 2 and saves no card.

To get out of a jam, leave a centimeter or so around the small marble, move it out of the line of the
shot, or use marbles that are closer in size. A higher `bounce` can help too, if it's true of your marbles.
So can a more glancing aim, or more `--samples` to find one. To learn which two marbles jam, try a shot with
`--aim` and `--speed`, and the message names them.

## How sure it is

It's proved that the verdict matches where the simulated marbles end, that knocks are listed in time order,
and that you get a successful shot if any sample works. It isn't proved that marbles never pass through each
other, or that no knock is repeated. Both are checked for the card's shot before the card is saved. Reading
the layout, working out when marbles touch and how they bounce, and drawing the card are only tested.

### Proved
These hold on every run that doesn't crash. They begin from the layout as it was read.
- **The layout.** Its fixed marbles start clear of each other, to a billionth of a millimeter. Each marble has
  its own name, and at least one is a target.
- **Spots.** Arcs allow just the spots that they cover. The search is given all the open spots, or only
  `--spot`, and samples no others. A shot's tries and its card start from its own spot.
- **Rolling.** A marble follows the laws of steady braking to within 0.00001 mm or mm/s, and never overshoots
  where it stops. That covers rolls of up to 100 m/s that start in a shot's first hour and within 100 km. A
  tiny marble that's squeezed hard can go faster, and then isn't covered.
- **Paths.** Each marble starts where the layout or the spot puts it, with only the shooter moving. It changes
  course only at a recorded knock, and goes on from just where it had got to, with the layout's friction.
- **Knocks.** They're recorded in time order. Each is a contact that the program found, played on time or with
  at most 0.0000001 mm left to go. Every pair is watched, and no contact that was found is left overdue. Unless
  the shot jams, it goes on until no more are found.
- **Turns.** No knock is played while another contact that was found at its instant closes faster by more than
  0.00001 mm/s.
- **Jams.** Every shot ends, and it jams just when two marbles have knocked 101 times. No sample or try that
  jams is counted as working, and a card's shot never jams.
- **The verdict.** It's "Successful shot" exactly when every target ends wholly outside the ring and every
  protected marble wholly inside.
- **The search.** It takes as many samples as you ask for, with strengths within the `speed` line, and rightly
  counts those that work and those that jam. If any works, you get one that does, and no success that was
  compared works in more of its 63 tries. You get no shot only if every sample jams.
- **Round figures.** With `--round`, the shot that's played is in whole tenths, and at least 0.1 m/s.
- **The account.** It rightly counts the tries that work, and has one numbered line for each knock, in order.
  The account, the card and whether the command reports a success all come from one playing of the shot.
- **Your files.** The command changes a file only by saving a card, and only if it has just seen that CARD
  isn't an ordinary file, is empty or begins with `<svg`.

### Checked as it runs
If one of these checks fails, the program stops and saves no card. The first is made for every shot. The others
are made for the card's shot alone, by code that's separate from the code that finds contacts.
- An edge shooter is set down only on an open spot, and wholly outside the ring.
- The knocks lead from the layout to the endings that the verdict judges.
- No two marbles overlap by more than 0.001 mm at any moment.
- Each knock is between marbles that touch and aren't already parting, and at least one is moving. They close
  at the recorded speed, and part afterward. So a knock can't be listed twice, or made up between marbles
  that are apart or still.

### Only tested
- **Input.** Tests cover reading a layout, which tenth a typed figure goes to, a spot's x and y, and sending
  the shooter off at the aim and the strength that are printed.
- **Contacts.** Their times are compared with formulas and with small time steps. Tests also cover which
  contacts share an instant, how fast they close, who wins a dead heat, and that the order of the layout's
  lines doesn't matter.
- **What a knock does.** Tests cover momentum, energy, bounce, weight and which marble hits the other.
- **The choice of shot.** Tests cover how the samples are spread over spots, aims and strengths, that the
  tries are off by what `wobble` says, how ties are broken, and which miss is the nearest.
- **Typing a shot back in.** The printed spot, aim and strength give the same shot again, and so does a
  shooter that's fixed at the printed x and y.
- **The card and the wording.** Tests cover the drawing, the replay and its pauses, and the account's lines for
  the aim, the strength and the endings. They also cover messages, exit codes, and links, pipes and devices at
  CARD.
- **The checks above.** They refuse shots that were spoiled on purpose, and pass random crowds and racks. The
  distance to a segment, which they share with the code that finds contacts, has tests of its own.
