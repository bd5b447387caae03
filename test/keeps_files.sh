#!/bin/sh
# Gives the built program, $PROGRAM, each kind of thing as its CARD. It starts in an empty folder.
set -eu

layout="$(dirname "$0")/../examples/two-birds.txt"

# Runs the program with the remaining arguments, and checks its exit code.
exits() {
  wanted=$1 code=0
  shift
  "$PROGRAM" "$layout" "$@" > account 2> message || code=$?
  test "$code" = "$wanted" || { echo "$*: exited with $code, not $wanted" >&2; exit 1; }
}

# A link counts as what it leads to.
echo mine > notes
ln -s notes to-notes
exits 2 to-notes
grep -q 'to-notes: not a card' message
test ! -s account
test "$(cat notes)" = mine

ln -s card.svg to-card
exits 0 to-card
exits 1 to-card --aim 180 --speed 1
test -L to-card
grep -q '>This shot fails<' card.svg

# What isn't an ordinary file is never read, so a pipe can't hang the command.
mkdir folder
mkfifo pipe
exits 3 folder
exits 3 pipe
exits 0 /dev/null
"$PROGRAM" "$layout" /dev/stdout | grep -c '^<svg' > /dev/null

# A file that turns up during the search is kept too.
exits 2 late --samples 2000000 &
sleep 0.2
echo mine > late
wait $!
test "$(cat late)" = mine
