#!/bin/sh
# Tests the output and exit codes of the built program, $PROGRAM. It runs in an empty folder.
set -eu

printf 'hand 5\nneed 1 ace\ncard 4 Ace: ace\ncard 48 Other\n' > poker.deck
"$PROGRAM" poker.deck > from_file
grep -qx '  Some hand is playable         34.12%  18472/54145' from_file

cat poker.deck | "$PROGRAM" - > from_pipe
diff from_file from_pipe

code=0
echo 'hand seven' | "$PROGRAM" - > out 2> err || code=$?
test "$code" = 1
test ! -s out
grep -q '^hand-odds: line 1: ' err

# A hand that no machine could count stops at once, with the code for running out of memory.
code=0
printf 'hand 100000000000000\nneed 1 a\ncard 100000000000000 A: a\n' > absurd.deck
timeout 5 "$PROGRAM" absurd.deck > out 2> err || code=$?
test "$code" = 102
