#!/bin/sh
# Runs the built program, $PROGRAM, on the examples. It starts in an empty folder.
set -eu

for layout in "$(dirname "$0")"/../examples/*.txt; do
  "$PROGRAM" "$layout" card.svg > account
  grep -qx 'Successful shot.' account
  grep -q ">Successful shot<" card.svg
done

# A small marble that's squeezed between two large ones would rattle thousands of times, so the
# shot jams. The last example's card stays as it was.
cat > squeeze <<END
ring 400
shooter taw 0 -100 60
marble small 0 0 5
marble large 0 32.5 60
bounce 0.1
out large
END
cp card.svg before.svg
code=0
"$PROGRAM" squeeze card.svg --aim 0 --speed 2 > account 2> message || code=$?
test $code = 2
grep -qx 'marbles: this shot jams: taw and small knock more than 100 times' message
test ! -s account
cmp card.svg before.svg

# A whole search of a squeeze. Most samples jam, and the rest are too weak to work.
cat > four <<END
ring 600
shooter taw 0 -220 60
marble near 0 0 60
marble pea 0 32.5 5
marble far 0 65 60
out far
END
code=0
"$PROGRAM" four card.svg > account || code=$?
test $code = 1
jammed='Jammed: 17,846 (the same two marbles knocked over 100 times).'
test "$(sed -n 2p account)" = "$jammed"
grep -Fq ">$jammed<" card.svg

# From the edge, each example has a shot that works in at least 55 tries.
for name in two-birds ringer; do
  sed -E 's/^shooter taw [^ ]+ [^ ]+/shooter taw edge/' "$(dirname "$0")/../examples/$name.txt" > edge
  "$PROGRAM" edge card.svg > account
  grep -q '^Spot ' account
  test "$(sed -n 's/^Works in \([0-9]*\) of 63 .*/\1/p' account)" -ge 55
done

# Each example has a successful shot in round figures too.
for layout in "$(dirname "$0")"/../examples/*.txt; do
  "$PROGRAM" "$layout" card.svg --round > account
  grep -Eq '^Aim [0-9]+\.[0-9]°' account
  grep -Eq '^Strength [0-9]+\.[0-9] m/s' account
done
