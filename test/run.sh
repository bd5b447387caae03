#!/bin/sh
# Runs the built program, $PROGRAM, on the examples. It starts in an empty folder.
set -eu

for layout in "$(dirname "$0")"/../examples/*.txt; do
  "$PROGRAM" "$layout" card.svg > account
  grep -qx 'Successful shot.' account
  grep -q ">Successful shot<" card.svg
done

# A small marble that's squeezed between two large ones rattles thousands of times. The shot has to
# come to rest all the same, and pass the check on every run.
cat > squeeze <<END
ring 400
shooter taw 0 -100 60
marble small 0 0 5
marble large 0 32.5 60
bounce 0.1
out large
END
"$PROGRAM" squeeze card.svg --aim 0 --speed 2 > account
test "$(grep -c ' hits ' account)" -gt 1000
