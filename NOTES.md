# Notes

## Rules that must always hold
1. Marbles never pass through each other, however fast the shot.
2. Each knock is recorded once, in time order. Of knocks at one instant, the pair that closes fastest goes
   first, then the leftmost, then the lowest, wherever the marbles stand.
3. A shot is called successful only if every target ends outside the ring and every protected marble
   ends inside.
4. Of the shots that were compared, the card shows the one that most often survives being slightly
   misjudged, and never a miss if a success was found.
5. The spot, aim and strength in the account and on the card are exactly those of the shot that's played
   and judged, with `--round` too, which gives the aim and the strength one decimal. Typing them back in
   gives the same knocks, endings and tries. So does fixing the shooter at the printed x and y.
6. How a shot plays out doesn't depend on the order of the layout's lines, or on the marbles' names.
7. No knock adds energy.
8. Saving a card never destroys the layout, or any other file that's neither empty nor an SVG.
9. Every shot either comes to rest or jams. One that jams is never counted as working or shown on a card,
   so no card's shot is cut short, or has two marbles that knock more than 100 times.
10. No sample, try or card starts an edge shooter anywhere but on an open spot, wholly outside the ring.
11. The replay never pauses twice at one instant.

## Other rules

### Layouts and options
- A comment in a layout begins at a `#` that starts a line or stands alone.
- The shooter may be named in `out` or `stay`, but some other marble has to be a target. A target other
  than the shooter can't start outside the ring. A protected marble can, and must be knocked in.
- A spot or an arc's end is written without a decimal point, so `90.0` is refused.
- `--aim` needs `--spot` even if only one spot is open. A `--spot` that's on several marbles names them all.
- `--aim` and `--speed` are rounded once, to hundredths of a degree and whole mm/s, or with `--round`
  straight to tenths, so `--aim 13.249` is then 13.2°. They needn't be within the layout's `speed` line.
- Only an ordinary file at CARD is read to see if it's a card, and not a pipe or a device.

### The search
- It has no randomness, so the same layout and options give the same card.
- It tries only aims that point at a marble, in hundredths of a degree, and speeds in whole mm/s. With
  `--round`, if every marble lies between two tenths of a degree as seen from a spot, that spot's samples
  are aimed at the nearest tenths, and miss.
- The open spots take turns at being sampled, so none gets two samples more than another. The turns jump
  around the ring, so that a few samples, or the first successes, don't all come from one side of it.
- The successes that are compared for steadiness are spread evenly over them all. Their limit, of one for
  every 20 samples, counts the samples that jam too.
- The 63 misjudged tries include the intended shot, and have more small slips than large ones. Those that
  jam aren't in the "Jammed" line.
- A tie in steadiness goes to the shot that best survives twice the wobble, and then to the gentlest.
- The nearest miss is the sample whose marbles ended the least total distance from their goals.

### Knocks
- The ground goes on past the chalk, so a marble that has left the ring can still knock or be knocked.
- Whatever the bounce, marbles that close at 1 mm/s or more part at 1 mm/s or more, and in a gentler knock
  they lose no energy. A graze under 0.000001 mm deep isn't a knock.

### The account and the card
- The marble that "hits" is the one that was moving faster toward the other, and the speed is how fast
  they were closing.
- A marble is called untouched only if it was in no knock, even one that left it where it was.
- The picture marks every allowed spot, even one that a marble blocks or that `--spot` leaves out.
- The replay loops, and ends when every marble has stopped or rolled out of the picture.
- No trail or arrow is drawn on the legend. A trail that heads there ends in an arrow just above it, though
  the marble rolls on behind the words. The outline of a marble that stops partly on the legend is cut short.
- In a crowd, a name or a knock's number that has no room is left out of the picture. The account is
  always complete.
