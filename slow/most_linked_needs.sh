#!/bin/sh
# Runs the built program, $PROGRAM, on the most linked needs that it accepts. This takes about a
# minute and 5 GB. There are C(16, j) * C(22, j) * 2^(22 - j) playable hands with j jokers.
set -eu

{
  printf 'hand 22\ncard 16 Joker: %s\n' "$(seq -s , -f 'r%g' 22)"
  for role in $(seq 22); do printf 'need 1 r%s\ncard 2 C%s: r%s\n' "$role" "$role" "$role"; done
} | "$PROGRAM" - | grep 'Some hand is playable .*%  1699105881136/90732565060725$'
