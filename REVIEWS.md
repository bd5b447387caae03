# Reviews

The three bugs below are fixed, and a line that lacks its name is now refused. The owner has settled the
other questions, with no change.

## 2027-01-07, at 4c166c5

### Bugs

**1. Knocks at the same instant are sometimes played in the wrong order, and that can change the verdict.**
NOTES.md says that the pair that closes fastest goes first, and in a dead heat the leftmost. Neither part
always holds, and nothing on the card warns of it.

*A touching row,* with `--aim 0 --speed 1.6`:

    ring 400
    bounce 0.5
    shooter taw 0 -220 19
    marble a 0 30
    marble b 0 46
    marble c 0 62
    out a

- Right: after knock 3, taw is closing on a at 0.309 m/s, and a on b at 0.089 m/s, all of them touching. So
  knock 4 is "taw hits a at 0.309 m/s". Worked through by the rule, a ends 20 mm outside, and the shot succeeds.
- Seen: "4. 0.149 s: a hits b at 0.089 m/s", "a ends on the line (not as asked)" and "This shot fails."

It's common, and happens at the default bounce too. Straight shots at touching rows of 3 to 5 marbles, at
whole millimeters, were out of order 9% to 21% of the time, and rows of 15.9 mm marbles 85% to 100%. A marble
ended up to 27 mm from its right place at bounce 0.9, and 108 mm at 0.5. The verdict seldom changed.

*A dead heat,* with `--aim 0 --speed 0.7`:

    ring 400
    shooter taw 0.2 -100
    marble left -7.8 0
    marble right 8.2 0
    out left
    stay right

- Right: taw passes exactly between the two centers, so it hits `left` first, and the shot succeeds. The
  program says just that when all three are 0.2 mm further left, at x 0, -8 and 8.
- Seen: "1. 0.130 s: taw hits right at 0.540 m/s". `right` leaves, `left` stays, and "This shot fails."

**2. A marble named `grey` is drawn in another color (slight).**

    ring 400
    shooter taw 0 -220
    marble grey 0 0
    out grey

- Right: it's gray, as `gray` is. NOTES.md says that a marble named for a common color is drawn in it.
- Seen: it's red (`#f0544a`). A second and third marble named `gold` and `silver` came out blue and green.

### For the owner to decide
These are as README.md or NOTES.md describes them, but could hurt a user.
- **Your own drawing can be lost.** Any file at CARD that begins with `<svg` is replaced without a word,
  though it isn't a card. So was an HTML fragment that began with an inline picture. Should only this
  program's cards be replaced?
- **A `speed` line with four decimals can be overstepped,** by up to half a mm/s. With `--round`,
  `speed 1.21 1.2996` gives 1.3 m/s, where the ticket's words call for a refusal.
- **A squeezed marble can get an absurd ending,** outside the limits of the proof about rolling. With
  `shooter taw 0 -100 60`, `marble pea 0 0 5`, `marble big 1 32.5 60`, `bounce 1` and `friction 0.005`, the
  shot `--aim 0 --speed 10` sends the pea 877 km. That's within the shooter's energy, and isn't flagged.

### Tried, with nothing found
- About 22,000 random runs on rows, grids, racks, mixed sizes and crowds, typed and searched, fixed and from
  the edge, with and without `--round`. None crashed. Every card parsed, had valid animation timing and gave
  the account's figures. Typing those back in, with the layout's lines shuffled, gave the same account.
- 250 searched shots on loose layouts, against a separate simulation in small time steps. All 665 knocks and
  every verdict agreed.
- `--round` at 359.95°, 360°, 0.01 and 10 m/s, on narrow `speed` lines, and at a marble between two tenths.
- At CARD: the layout, links to it and to nothing, a folder, a pipe, devices, and a file that turns up during
  the search. As the layout: one cut short, one doubled, a card, a pipe, CR LF, markup and control characters.
- Size, on 4 cores: 10 million samples took 17 s, a packed rack of 15 took 6 s, and one typed shot into 900
  touching marbles took 50 s and made a 34 MB card.
- One edge card with `--round`, looked at in Chromium.

## 2027-01-07, a second look, at d20110d
The code is the same as above, so those two bugs stand. This review looked where that one didn't.

### Bugs

**3. At a touching row, the replay can freeze for six seconds, and then not pause at the next knock (slight).**
With `--aim 0 --speed 1.5`:

    ring 400
    shooter taw 0 -220 19
    marble a 0 0 15.9
    marble b 0 15.9 15.9
    marble c 0 31.8 15.9
    marble d 0 47.7 15.9
    marble e 0 63.6 15.9
    marble f 0 79.5 15.9
    marble g 0 95.4 15.9
    marble far 4 180
    out far

- Right: NOTES.md says that the replay pauses at the first ten moments that have knocks, and that the knocks
  in a touching row are at one instant. So there are two pauses of 0.6 s: one for knocks 1 to 34, at 0.139 s,
  and one for knock 35, "g hits far", at 0.195 s. That's what seven touching 16 mm marbles get.
- Seen, in Chromium: all ten pauses go to the first instant, so no marble moves from 2.0 s to 8.0 s of the
  replay. There's none at knock 35, the one that sends the target out.

All 24 straight shots at rows of 2 to 10 marbles of 15.9 mm paused more than once at the first instant, and so
did some at 16 mm. It turns up in the same layouts as bug 1, so try this input again when that's fixed.

### For the owner to decide
- **A line that lacks its name can be read as another layout.** `shooter 0 -220 19` is a 16 mm shooter named
  "0" at x -220, y 19. The search succeeds from there, and only the picture and "0 hits red" give it away.
  Should a name that's a number be refused? That would rule out marbles numbered 1, 2 and 3.

### Tried, with nothing found
- About 23,000 runs at the ends of the ranges: friction 0.005 and 1, bounce 0 and 1, 0.01 to 10 m/s, sizes 5
  and 60, gaps and grazes of a millionth of a millimeter, and shooters that stop just as they touch. None
  crashed, failed the program's own check or took over 5 s.
- 163 cards played in Chromium, at 300 moments each. No marbles overlapped by more than 0.02 pixels, trails
  kept up with their marbles, all 468 endings were where the account says, and no text ran off a card.
- The search, on 40 layouts, fixed and from the edge, with and without `--round`. Fifteen times the samples
  gained at most one of the 63 tries. On 257 hard layouts where `--round` found no shot, 150,000 samples found
  none either. Both examples, shot from the edge, reached 63 tries at each of eight sample counts.
- 200 searches without `--round`, against a build from before that ticket. Every account and card was the same.
- Loose layouts at bounce 0 to 0.5 never jammed. An edge search among 400 loose marbles took 3 s.
- Saving: eight runs at once to one CARD, a write cut short, a hard link and a 254-letter name spoiled no card.
  With `/dev/stdout` as CARD, the account follows the card in the same output. If the account can't be
  printed, the card is saved and the exit code is 101.
- Hebrew, emoji and characters that XML forbids, in titles, and Hebrew names. Layouts in UTF-16 or Latin-1, or
  with only CR between lines, no-break spaces or a typographic minus, are refused.
