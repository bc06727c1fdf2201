#!/bin/sh
# Runs the built program, $PROGRAM, in an empty folder.
set -e

# Bytes that aren't text, and a line of ten megabytes, are only mistakes.
{ printf '\377\000\033[2J\n'; head -c 10000000 /dev/zero | tr '\0' x; printf '\ny\nt l\ny\n'; } > in
"$PROGRAM" --seed 1 < in > out
test "$(grep -c "That isn't a command" out)" = 2
grep -q 'Your rival wins the duel' out
