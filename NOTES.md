# Notes

## Open questions
None.

## Rules that must always hold
1. Marbles never pass through each other, however fast the shot.
2. Each knock is recorded once, in time order.
3. A shot is called successful only if every target ends outside the ring and every protected marble
   ends inside.
4. Of the shots that were compared, I get the one that most often survives being slightly misjudged,
   and never a miss if a success was found.
5. The spot, aim and strength on the card are exactly those of the shot that it replays and describes.
   Typing them back in gives the same knocks, endings and tries. So does fixing the shooter at the
   printed x and y.
6. How a shot plays out doesn't depend on the order of the layout's lines, or on the marbles' names.
7. No knock adds energy.
8. Saving a card never destroys a file that isn't empty or an SVG.
9. No card shows a shot that was cut short, and no such shot is counted as working.
10. Every shot either comes to rest or jams, and no two marbles knock more than 100 times on a card.
11. No sample, try or card starts an edge shooter anywhere but on an open spot, wholly outside the ring.
12. With `--round`, the aim and the strength have one decimal, and are the same on the card as in the
    account. Rules 3 to 5 hold for those very figures.
13. Of knocks at one instant, the pair that closes fastest goes first, then the leftmost, then the lowest,
    wherever the marbles stand.
14. The replay never pauses twice at one instant.

## Other rules
- A marble that stops on the chalk is neither in nor out, so it spoils a shot as a target or as a
  protected marble.
- If no sample succeeds, the card shows the one that didn't jam and whose marbles ended the least total
  distance from their goals, and says that it fails. That doesn't mean that no shot exists.
- The search has no randomness, so the same layout and options give the same card. It tries only aims
  that point at a marble, in hundredths of a degree, and speeds in whole mm/s. `--aim` and `--speed` are
  rounded to those, and needn't be within the layout's `speed` line. That line is read to the nearest mm/s.
- `--round` rounds the shot before it's played, and not just the figures that are printed. The search
  samples only whole tenths, so it may pick quite another shot than it does without `--round`.
- With `--round`, a typed figure is rounded once, straight to tenths, so `--aim 13.249` is 13.2°.
- With `--round`, if every marble lies between two tenths of a degree as seen from a spot, that spot's
  samples are aimed at the nearest tenths, and miss.
- The open spots take turns at being sampled, so none gets two samples more than another. The turns jump
  around the ring, so that a few samples, or the first successes, don't all come from one side of it.
- A spot or an arc's end is written without a decimal point, so `90.0` is refused.
- `--aim` needs `--spot` even if only one spot is open. A `--spot` that's on several marbles names them all.
- The picture marks every allowed spot, even one that a marble blocks or that `--spot` leaves out.
- At most one success for every 20 samples is compared for steadiness, spread evenly over them all.
  Samples that jam count among the 20. Misjudged tries that jam aren't in the "Jammed" line.
- The 63 misjudged tries vary only the aim and the strength. They include the intended shot, and have more
  small slips than large ones. A tie goes to the shot that best survives twice the wobble, and then to the
  gentlest.
- The shooter may be named in `out` or `stay`, but some other marble has to be a target. A target
  other than the shooter can't start outside the ring. A protected marble can, and must be knocked in.
- The ground goes on past the chalk, so a marble that has left the ring can still knock or be knocked.
- Whatever the bounce, marbles that close at 1 mm/s or more part at 1 mm/s or more, and in a gentler knock
  they lose no energy. A graze under 0.000001 mm deep isn't a knock.
- In the account, the marble that "hits" is the one that was moving faster toward the other, and the
  speed is how fast they were closing.
- The account calls a marble untouched only if it was in no knock, even one that left it where it was.
- The replay loops, and ends when every marble has stopped or rolled out of the picture.
- No trail or arrow is drawn on the legend. A trail that heads there ends in an arrow just above it, though
  the marble rolls on behind the words. The outline of a marble that stops partly on the legend is cut short.
- In a crowd, a name or a knock's number that has no room is left out of the picture. The account is
  always complete.
- A comment in a layout begins at a `#` that starts a line or stands alone.
- What's at CARD is looked at before the search, and again just before the card is saved. The layout
  itself is never replaced. Only ordinary files are read to see if they're cards, and not pipes or devices.
