#!/bin/sh
# Runs the built program, $PROGRAM, on the examples. It starts in an empty folder.
set -eu

for layout in "$(dirname "$0")"/../examples/*.txt; do
  "$PROGRAM" "$layout" card.svg > account
  grep -qx 'Successful shot.' account
  grep -q ">Successful shot<" card.svg
done

# A whole search, from a fixed place and from the edge.
"$PROGRAM" "$(dirname "$0")/../examples/two-birds.txt" card.svg > account
diff - account <<END
42 of 20,000 sampled shots worked.
Successful shot.
Aim 13.22°: 16.0 mm right of blue's center.
Strength 1.530 m/s: enough to roll 1.99 m on its own.
Works in 18 of 63 tries (aim off by up to 0.5°, speed by up to 10%).
1. 0.099 s: taw hits blue at 0.601 m/s
2. 0.162 s: taw hits red at 1.102 m/s
3. 0.223 s: blue hits green at 0.590 m/s
taw ends 350 mm outside the line
blue ends 49 mm inside the line
red ends 1260 mm outside the line
green ends 113 mm outside the line
yellow stays inside, untouched
violet stays inside, untouched
END

"$PROGRAM" "$(dirname "$0")/../examples/two-birds-edge.txt" card.svg > account
diff - account <<END
263 of 20,000 sampled shots worked.
Successful shot.
Spot 239°: set taw down at x -180.4, y -108.4.
Aim 44.42°: 11.4 mm right of green's center.
Strength 1.431 m/s: enough to roll 1.74 m on its own.
Works in 63 of 63 tries (aim off by up to 0.5°, speed by up to 10%).
1. 0.086 s: taw hits green at 1.049 m/s
2. 0.215 s: taw hits red at 0.864 m/s
taw ends 108 mm inside the line
blue stays inside, untouched
red ends 726 mm outside the line
green ends 1107 mm outside the line
yellow stays inside, untouched
violet stays inside, untouched
END

# A small marble that's squeezed between two large ones would rattle thousands of times, so the
# shot jams. The last example's card stays as it was.
cat > squeeze <<END
ring 400
shooter taw 0 -100 60
marble small 0 0 5
marble large 0 32.5 60
bounce 0.1
out large
END
cp card.svg before.svg
code=0
"$PROGRAM" squeeze card.svg --aim 0 --speed 2 > account 2> message || code=$?
test $code = 2
grep -qx 'marbles: this shot jams: taw and small knock more than 100 times' message
test ! -s account
cmp card.svg before.svg

# A whole search of a squeeze. Most samples jam, and the rest are too weak to work.
cat > four <<END
ring 600
shooter taw 0 -220 60
marble near 0 0 60
marble pea 0 32.5 5
marble far 0 65 60
out far
END
code=0
"$PROGRAM" four card.svg > account || code=$?
test $code = 1
jammed='Jammed: 17,846 (the same two marbles knocked over 100 times).'
test "$(sed -n 2p account)" = "$jammed"
grep -Fq ">$jammed<" card.svg

# From the edge, each example has a shot that works in at least 55 tries.
for name in two-birds ringer; do
  sed -E 's/^shooter taw [^ ]+ [^ ]+/shooter taw edge/' "$(dirname "$0")/../examples/$name.txt" > edge
  "$PROGRAM" edge card.svg > account
  grep -q '^Spot ' account
  test "$(sed -n 's/^Works in \([0-9]*\) of 63 .*/\1/p' account)" -ge 55
done

# Each example has a successful shot in round figures too.
for layout in "$(dirname "$0")"/../examples/*.txt; do
  "$PROGRAM" "$layout" card.svg --round > account
  grep -Eq '^Aim [0-9]+\.[0-9]°' account
  grep -Eq '^Strength [0-9]+\.[0-9] m/s' account
done
