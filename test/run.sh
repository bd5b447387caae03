#!/bin/sh
# Runs the built program, $PROGRAM, on the examples. It starts in an empty folder.
set -eu

for layout in "$(dirname "$0")"/../examples/*.txt; do
  "$PROGRAM" "$layout" card.svg > account
  grep -qx 'Successful shot.' account
  grep -q ">Successful shot<" card.svg
done
