#!/bin/sh
# Runs the built program, $PROGRAM, on the examples. It starts in an empty folder.
set -eu

for layout in "$(dirname "$0")"/../examples/*.txt; do
  "$PROGRAM" "$layout" card.svg > account
  grep -qx 'Successful shot.' account
  grep -q ">Successful shot<" card.svg
done

# A small marble that's squeezed between two large ones would rattle thousands of times, so the
# shot jams. The last example's card stays as it was.
cat > squeeze <<END
ring 400
shooter taw 0 -100 60
marble small 0 0 5
marble large 0 32.5 60
bounce 0.1
out large
END
cp card.svg before.svg
code=0
"$PROGRAM" squeeze card.svg --aim 0 --speed 2 > account 2> message || code=$?
test $code = 2
grep -qx 'marbles: this shot jams: taw and small knock more than 100 times' message
test ! -s account
cmp card.svg before.svg
