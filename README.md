# Marbles in a Chalk Ring

Give it a layout of marbles, and say which should leave the ring and which must stay. It samples aims
and strengths, picks the success that best survives being slightly misjudged, and saves a trick-shot
card: an animated SVG with a slow replay and a numbered account of what hit what. Open the card in a
browser. The account is printed too. It can also find the spot on the ring's edge to shoot from.

    stet build -o marbles
    ./marbles examples/two-birds.txt card.svg
    ./marbles examples/ringer.txt card.svg --samples 200000           # search harder
    ./marbles examples/two-birds.txt card.svg --aim 13.2 --speed 1.5  # replay a shot of your own
    ./marbles examples/two-birds-edge.txt card.svg                    # find the spot too
    ./marbles examples/two-birds.txt card.svg --round                 # figures with one decimal

An aim is in degrees clockwise from the top of the card, and a speed is in m/s. The command exits with
0 for a successful shot, 1 if the card shows a miss, 2 for bad input or a jam, and 3 if the card can't be
saved.

A card replaces a file only if that's empty or begins with `<svg`, as every card does. Any other is left
alone, with exit code 2, or 3 if it can't be read to find out. A link counts as what it leads to.

The examples take under a second. Marbles that touch knock many times, so with the default 20,000
samples a packed rack of 15 takes about 15 seconds and one of 100 takes minutes. Lower `--samples` there.

## Round figures

With `--round`, the account and the card give the aim and the strength with one decimal each:

    Aim 13.2°: 15.9 mm right of blue's center.
    Strength 1.5 m/s: enough to roll 1.91 m on its own.

It goes with every other option, and the other numbers keep their decimals. The shot itself is rounded,
so the verdict, the knocks and the tries are those of the figures that you hand out.

- A search samples only whole tenths of a degree and of a m/s, within the layout's `speed` line. So it may
  pick another shot than it would without `--round`, or find none if only a finer one works. There are far
  fewer such shots, so one may be sampled, and counted, many times.
- If the `speed` line has no whole tenth, as with `speed 1.21 1.29`, a search is refused with exit code 2.
- `--aim` and `--speed` go to the nearer tenth, and a half goes up. 360.0° is 0.0°, and the least strength
  is 0.1 m/s. A shot that only just works can miss once it's rounded, and the card then says so.

## Knocks at one instant

In a touching row, or when a marble reaches two others together, several knocks come at one instant. They're
played one pair at a time, and each is listed. The pair that closes fastest goes first. In a dead heat it's
the leftmost pair, and then the lowest, going by the point halfway between its two centers. The same two
marbles can knock again in that instant if a third has hit one of them.

- Two knocks are at **one instant** if, when the first comes, the other pair is closing and has no more than
  0.0000001 mm left to go. So marbles that touch by the layout's figures are touching, whatever their
  decimals. With little bounce, a hard shot can also press loose marbles that close. Across any wider gap the
  knock comes later, even if the account's times look the same.
- Knocks at one instant are a **dead heat** if they close within 0.00001 mm/s of the fastest. Those within
  0.0000001 mm of the leftmost count as just as far left.

The replay pauses for 0.6 s at each of the first ten instants that have knocks, however many each has.

## Jams

A shot jams if the same two marbles knock more than 100 times in it, whichever hits the other. That
happens when a small marble is squeezed between much larger ones, and in a packed rack with little bounce.
A jammed shot is played no further. It's never a success or the nearest miss, and a misjudged try that
jams is one that didn't work. If any samples jam, the second line of the account and the card counts them:

    4 of 12 sampled shots worked.
    Jammed: 3 (the same two marbles knocked over 100 times).

If the shot that you gave jams, or every sample does, the command exits with 2 and saves no card.

To get out of a jam, leave a centimeter or so around the small marble, move it out of the line of the
shot, or use marbles that are closer in size. A higher `bounce` can help too, if it's true of your marbles.
So can a more glancing aim, or more `--samples` to find one. To learn which two marbles jam, try a shot with
`--aim` and `--speed`, and the message names them.

## A layout

    title Through the Blue
    ring 400
    shooter taw 0 -220 19  # a 19 mm marble, just below the ring
    marble blue 0 0
    marble red 10 60
    out red
    stay blue

Lengths are in millimeters from the ring's center, with x to the right and y up. Lines go in any order.

| Line | Meaning | Default | Range |
|-|-|-|-|
| `ring DIAMETER` | The chalk ring | required | 50 to 10000 |
| `shooter NAME X Y [SIZE]` | The marble that's shot, and from where | required | as for `marble` |
| `shooter NAME edge [SIZE]` | The same, from any open spot on the edge | | |
| `arc FROM TO` | Spots that an edge shooter is allowed | all 360 | whole numbers, 0 to 359 |
| `marble NAME X Y [SIZE]` | Another marble. It may touch others, but not overlap | size 16 | X and Y within 10000, size 5 to 60 |
| `out NAME...` | Targets, which must end wholly outside | required | |
| `stay NAME...` | Protected marbles, which must end wholly inside | | |
| `title WORDS` | The card's heading | Trick shot | |
| `friction SHARE` | Rolling resistance, as a share of gravity | 0.06 | 0.005 to 1 |
| `bounce SHARE` | The share of their closing speed at which marbles part | 0.9 | 0 to 1 |
| `speed SLOWEST FASTEST` | The strengths to try, in m/s | 0.2 2.5 | 0.01 to 10 |
| `wobble DEGREES PERCENT` | How far the aim and the strength may be misjudged | 0.5 10 | up to 45 and 50 |

A marble that's named by a number needs its size, as in `marble 2 0 60 16`. A `shooter` or `marble` line with
just three words after its keyword, all of them numbers, may have lost its name, so it's refused with exit
code 2. `shooter 1 edge` is fine.

These names have their own color, in capitals too: red, blue, green, yellow, violet, orange, teal, pink, lime,
brown, purple, gray or grey, black, white, gold and silver. A marble with any other name is handed a color
that none of the layout's names asks for.

Marbles roll straight on level ground, slow at a steady rate and weigh according to their volume. Spin
and hopping aren't modeled, and the misjudged tries never misplace a marble, so try a card on real ground
before you hand it out. A marble that stops on the chalk is neither in nor out.

## Shooting from the edge

Write `shooter taw edge`, with or without a size, and the search finds the shooter's place too.

A **spot** is a whole number of degrees from 0 to 359, clockwise from the top, seen from the ring's center.
The shooter sits there 1 mm clear of the chalk. Its x and y are rounded to 0.1 mm, and the shot starts from
exactly there. If a wall is in the way, `arc FROM TO` allows only the spots from FROM clockwise to TO, both
included. So `arc 350 10` passes the top, and `arc 90 90` is one spot. Several arcs add up. A spot is **open**
if it's allowed and the shooter overlaps no marble there. Touching is fine.

`--samples` is still the total. It's shared evenly among the open spots, and their shots all compete under
the same rules. Misjudged tries keep the shot's spot. With all 360 open, each gets only 55 or 56 samples by
default, so for a hard layout raise `--samples`, or search a promising spot alone with `--spot`:

    ./marbles examples/two-birds-edge.txt card.svg --spot 291                             # only this spot
    ./marbles examples/two-birds-edge.txt card.svg --spot 291 --aim 123.89 --speed 1.287  # replay a shot

With one open spot, the search is just that of a shooter fixed there. The account has a line for the spot,
after the verdict:

    Successful shot.
    Spot 291°: set taw down at x -196.5, y 75.4.

The card gives those numbers above the aim, and a blue band in its picture marks the allowed stretches of
the edge. You get the same shot again by typing in its spot, aim and strength, or by fixing the shooter at
that x and y.

These are refused with exit code 2, before any search:
- a spot or an arc's end that isn't a whole number from 0 to 359
- `arc` or `--spot` with a fixed shooter
- `--aim` without `--spot`, for an edge shooter
- a `--spot` that's outside every arc, or on a marble
- a layout with no open spot

## How sure it is

**Proved,** for every run that doesn't crash. Three jobs that these rules rest on are only tested: reading
the layout's file, sending the shooter off at the aim and the strength that are printed, and drawing the card.
- *The layout.* Its marbles start clear of each other, to a billionth of a millimeter. (For an edge
  shooter, see *Spots*.) Each has its own name, and at least one is a target.
- *Spots.* Arcs allow just the spots that they cover. The search is given all the open spots, or only
  `--spot`, and samples no others. A shot's tries and its card start from its own spot, with every other
  marble where it was. A spot's x and y, and that the spots share the samples evenly, are only tested.
- *Rolling.* A marble's position, velocity and resting place follow the laws of steady braking to within
  0.00001 mm or mm/s, and it never overshoots where it stops. That covers any allowed friction, and rolls
  of up to 100 m/s that start in a shot's first hour and within 100 km. A tiny marble that's squeezed hard
  can go faster, and then isn't covered.
- *Paths.* In every shot that's tried, each marble starts where the layout or the spot puts it, and only
  the shooter is moving. A marble changes course only at a recorded knock, and goes on from just where it
  had got to, with the layout's friction. The verdict judges the end of that path.
- *Knocks.* In every shot that's tried, knocks are recorded in time order. Every pair of marbles is watched,
  and no contact that was found is left overdue. Each knock is such a contact, played on time, or early with
  at most 0.0000001 mm left to go. Unless the shot jams, it goes on until no more are found. It isn't proved
  that every contact is found, so it isn't proved that marbles never pass through each other, or that no
  knock is repeated. Both are checked for the card's shot, as below.
- *Turns.* In every shot that's tried, no knock is played while another contact that was found at its
  instant closes faster by more than 0.00001 mm/s. Telling which contacts share an instant, working out how
  fast they close, and who wins a dead heat are only tested.
- *Jams.* Every shot ends, by jamming or by rolling to rest. It jams just when two marbles have knocked 101
  times, and no knock follows that one. No sample or try that jams is counted as working. A card's shot
  never jams, so no two marbles knock more than 100 times in it.
- *The verdict.* It's "Successful shot" exactly when every target ends wholly outside the ring and every
  protected marble wholly inside.
- *The search.* It takes as many samples as you ask for, and rightly counts those that work and those that
  jam. If any sample works, you get one that does. A shot that wasn't sampled may work even if none did.
  You never get a shot that jams, and get no shot only if every sample jams. A searched strength is within
  the layout's `speed` line, read to the nearest mm/s. That the samples are well spread is only tested.
- *Steadiness.* The search compares the first successes that it finds, up to one for every 20 samples.
  None of those works in more of its 63 misjudged tries than the shot that you get, and those tries are
  rightly counted. That they're off by what the `wobble` line says is only tested.
- *Round figures.* With `--round`, the shot that's played has an aim and a strength in whole tenths, and
  is at least 0.1 m/s. Which tenth a typed figure goes to is only tested.
- *The account.* It has one numbered line for each knock, in order, with its two marbles, its time and its
  closing speed. The card, the account and whether the command reports a success all come from one playing
  of the shot that was found or given. The lines for the aim, the strength and where each marble ends are
  only tested.
- *Your files.* The command changes a file only by saving a card. It looks at CARD before the search and
  again just before it saves, and leaves an ordinary file alone unless it's empty or begins with `<svg`.
  So an SVG of your own at CARD can be replaced, even though it isn't a card. So can a file that another
  program puts there after that last look.

**Checked for every sample, try and card.** An edge shooter is set down only on an open spot, and wholly
outside the ring. Otherwise the program stops and saves no card.

**Checked on every run,** for the card's shot alone, by code that's separate from the collision solver.
If the check fails, the program stops and saves no card.
- The run leads from the layout, through its knocks, to the rolls that the verdict judges.
- No two marbles overlap by more than 0.001 mm at any moment.
- Each knock is between marbles that touch and aren't already parting, and at least one is moving. They
  close at the speed that's recorded, and part afterward. So a knock can't be listed twice, or made up
  between marbles that are apart or still.

**Only tested**
- Collision times, against formulas, small time steps and pairs that are built to just clip each other.
- What a knock does: momentum, energy, bounce, weight by volume, and which marble hits the other.
- That no shot rolls its marbles further than the shooter's energy allows.
- That the check above refuses spoiled runs, and passes on random crowds and packed racks, or on their
  knocks so far if they jam. The distance to a segment, which it shares with the solver, is tested by
  itself.
- That a shot plays the same in any order of the layout's lines.
- Which knocks share an instant, who wins a dead heat, and that the replay pauses once an instant. Rows are
  compared with a simple model, and rows, dead heats and huddles are tried all over the ground.
- How ties between steady shots are broken, and which miss is the nearest.
- Links, pipes and devices at CARD, and the messages and exit codes for a jam, a spot, a `speed` line
  or a file that's refused.
- Reading layouts, the rest of the account's wording, and the drawing.
- That trails keep off the legend, and that no label covers an arrow.
- That the replay shows the simulated positions, and that each row of the card matches its printed line
  and lights up as its two marbles touch.
- That the printed spot, aim and strength give the same shot when they're typed back in, with round
  figures too, and so does a shooter that's fixed at the printed x and y.
- That one open spot is searched as a fixed shooter is, and that the picture marks just the allowed spots.
