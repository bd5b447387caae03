# Marbles in a Chalk Ring

Give it a layout of marbles, and say which should leave the ring and which must stay. It samples aims
and strengths, picks the success that best survives being slightly misjudged, and saves a trick-shot
card: an animated SVG with a slow replay and a numbered account of what hit what. Open the card in a
browser. The account is printed too.

    stet build -o marbles
    ./marbles examples/two-birds.txt card.svg
    ./marbles examples/ringer.txt card.svg --samples 200000           # search harder
    ./marbles examples/two-birds.txt card.svg --aim 13.2 --speed 1.5  # replay a shot of your own

An aim is in degrees clockwise from the top of the card, and a speed is in m/s. The command exits with
0 for a successful shot, 1 if the card shows a miss, 2 for bad input and 3 if the card can't be saved.

The examples take under a second. Marbles that touch knock many times, so with the default 20,000
samples a packed rack of 15 takes about 15 seconds and one of 100 takes minutes. Lower `--samples` there.

## A layout

    title Through the Blue
    ring 400
    shooter taw 0 -220 19  # a 19 mm marble, just below the ring
    marble blue 0 0
    marble red 10 60
    out red
    stay blue

Lengths are in millimeters from the ring's center, with x to the right and y up. Lines go in any order.

| Line | Meaning | Default | Range |
|-|-|-|-|
| `ring DIAMETER` | The chalk ring | required | 50 to 10000 |
| `shooter NAME X Y [SIZE]` | The marble that's shot, and from where | required | as for `marble` |
| `marble NAME X Y [SIZE]` | Another marble. It may touch others, but not overlap | size 16 | X and Y within 10000, size 5 to 60 |
| `out NAME...` | Targets, which must end wholly outside | required | |
| `stay NAME...` | Protected marbles, which must end wholly inside | | |
| `title WORDS` | The card's heading | Trick shot | |
| `friction SHARE` | Rolling resistance, as a share of gravity | 0.06 | 0.005 to 1 |
| `bounce SHARE` | The share of their closing speed at which marbles part | 0.9 | 0 to 1 |
| `speed SLOWEST FASTEST` | The strengths to try, in m/s | 0.2 2.5 | 0.01 to 10 |
| `wobble DEGREES PERCENT` | How far the aim and the strength may be misjudged | 0.5 10 | up to 45 and 50 |

Marbles roll straight on level ground, slow at a steady rate and weigh according to their volume. Spin
and hopping aren't modeled, so try a card on real ground before you hand it out.

## How sure it is

**Proved**
- The verdict is "Successful shot" exactly when every target's last roll ends wholly outside the ring
  and every protected marble's wholly inside. The formula for where a roll ends is only tested.
- Knocks are recorded in time order, and the account has as many entries as there are knocks.
- The run that a card is made from is the simulation of that card's shot, from its layout.
- If any sampled shot succeeds, the search returns a success.
- When successes are compared, none survives more of the misjudged tries than the winner. Which are
  compared, how the tries are made and counted, and that the winner reaches the card, is only tested.

**Checked on every run,** for the card's shot, by code that's separate from the collision solver. If the
check fails, the program stops and saves no card.
- No two marbles overlap by more than 0.001 mm at any moment.
- Each knock is between marbles that touch and aren't already parting, so none is repeated or made up.

**Only tested**
- Collision times against formulas and against small time steps, and that knocks keep momentum.
- That the check above passes on random crowds and packed racks, and that every shot comes to rest.
- Reading layouts, the account's wording, the drawing, and that the replay shows the simulated positions.
- That the printed aim and strength give the same shot when they're typed back in.
