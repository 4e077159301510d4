#!/bin/sh
# Runs the built program, $PROGRAM, on large inputs: decks that would be far too slow to count hand
# by hand, a very long file, the most redraws, and those that have to be refused at once.
#
# No run may take more than $TIME_LIMIT seconds. The default allows for the build that `stet test`
# gives it, which is about half as fast as `stet build`'s. slow/ten_seconds.sh times the real one.
set -eu
TIME_LIMIT=${TIME_LIMIT:-30}

# ## Helpers

fail() { echo "$1"; exit 1; }

# Runs the deck on standard input, and checks that it exits with $1 within $2 seconds, or within
# $TIME_LIMIT. What it prints is left in the files out and err.
expect_exit() {
  cat > deck
  code=0
  timeout "${2:-$TIME_LIMIT}" "$PROGRAM" - < deck > out 2> err || code=$?
  test "$code" = "$1" || fail "expected exit code $1, but got $code for: $(head deck)"
}

expect_overall() {
  expect_exit 0
  grep -q "Some hand is playable .*%  $1\$" out || fail "expected $1 in: $(cat out)"
}

# $1 has each attempt's chance.
expect_attempts_in_two_seconds() {
  expect_exit 0 2
  chances=$(awk '/This hand is playable/ { print $NF }' out | paste -s -d ' ' -)
  test "$chances" = "$1" || fail "expected $1, but got $chances"
}

expect_refused_at_once() {
  expect_exit 1 1
  test ! -s out || fail "expected no report, but got: $(cat out)"
  grep -qxF "hand-odds: $1" err || fail "expected $1, but got: $(cat err)"
}

# Prints a list of roles, with one for each binary digit of $2 that's 1. For r and 5, it's "r0, r2".
binary_roles() {
  roles=
  for digit in 0 1 2 3 4 5; do
    if [ $(($2 >> digit & 1)) = 1 ]; then roles="$roles${roles:+, }$1$digit"; fi
  done
  echo "$roles"
}

# ## Linked needs

# No two cards are alike: card N has the roles that are N's binary digits. The answer came from a
# separate program that matched cards to needs, and found 342,689,826 playable hands of 386,206,920.
{
  printf 'hand 7\nneed 1 r0\nneed 1 r1\nneed 1 r2\nneed 1 r3\nneed 1 r4\nneed 2 r5\n'
  for card in $(seq 60); do echo "card 1 C$card: $(binary_roles r "$card")"; done
} | expect_overall 57114971/64367820

# Jokers link 16 needs. There are C(28, j) * C(16, j) * 2^(16 - j) playable hands with j jokers.
{
  printf 'hand 16\ncard 28 Joker: %s\n' "$(seq -s , -f 'r%g' 16)"
  for role in $(seq 16); do printf 'need 1 r%s\ncard 2 C%s: r%s\n' "$role" "$role" "$role"; done
} | expect_overall 49389329597/174980556555

# No two cards are alike, and they link 12 needs: there's a card for every pair of roles but six.
# Take the cards as the edges of a graph, and a hand is playable if each component has one cycle. A
# separate program counted those graphs, and found 245,222,393,175 of 1,399,358,844,975.
{
  echo 'hand 12'
  for a in $(seq 0 11); do
    echo "need 1 r$a"
    for b in $(seq $((a / 2 * 2 + 2)) 11); do echo "card 1 C$a-$b: r$a, r$b"; done
  done
} | expect_overall 3269631909/18658117933

# ## Limits

# Prints a deck of the binary cards above, with six needs and three limits. $1 is the redraw rule,
# and $2 says whether card $card has the role of limit $limit.
limited_deck() {
  printf 'hand 7\nredraws 2\n%s\nlimit 3 x0\nlimit 2 x1\nlimit 2 x2\n' "$1"
  printf 'need 1 r%s\n' 0 1 2 3 4 5
  for card in $(seq 60); do
    roles=$(binary_roles r "$card")
    for limit in 0 1 2; do
      if [ $(($2)) = 1 ]; then roles="$roles, x$limit"; fi
    done
    echo "card 1 C$card: $roles"
  done
}

# The answers came from a separate program that tried every hand and every choice of cards to keep.
limited_deck 'putback 1' 'card % 5 == limit' |
  expect_attempts_in_two_seconds '87641647/128735640 10583813/11703240 0/1'
limited_deck 'shrink 1' 'card % (2 * limit + 3) == 0' |
  expect_attempts_in_two_seconds '63721063/96551730 9010917/12515965 0/1'

# Prints a deck of 60 cards with a hand of $1, and $2 needs of $3 cards that no card links. It has
# four limits of $4, and card N counts toward those that are N's binary digits.
unlinked_deck() {
  echo "hand $1"
  seq -f "need $3 r%g" 0 $(($2 - 1))
  seq -f "limit $4 x%g" 0 3
  for card in $(seq 0 59); do
    limited=$(binary_roles x $((card % 16)))
    echo "card 1 C$card: r$((card % $2))${limited:+, $limited}"
  done
}

unlinked_deck 20 3 3 14 | expect_overall 449903140530292/465760500645055
unlinked_deck 25 3 4 16 | expect_overall 49128837053261503/51915437974328292

# It's as quick with a few large needs or many small ones, and if no card has two limited roles, as
# in two ordinary packs. These answers came from multiplying the needs' censuses in full.
unlinked_deck 25 2 6 16 | expect_overall 334824991128517/350779986313029
unlinked_deck 25 6 2 16 | expect_overall 21142377197739607/25957718987164146
unlinked_deck 25 12 1 16 | expect_overall 289211264439766/683097868083267
{
  echo 'hand 27'
  seq -f 'need 6 r%g' 0 2
  seq -f 'limit 13 suit %g' 0 3
  for c in $(seq 0 51); do echo "card 2 C$c: r$((c / 4 * 3 / 13)), suit $((c % 4))"; done
} | expect_overall 2012673033620743004306/2452837973522670094179

# With four limits, each of these two decks would take over 8 GB.
too_many='too many needs are linked for these limits:'
are_linked='needs are linked by shared cards, and only 12 can be counted together'
by_putback="(with putback, a limited role links its cards' needs too)"
{
  echo 'hand 14'
  seq -f 'need 1 r%g' 0 13
  seq -f 'limit 5 x%g' 0 3
  for c in $(seq 0 59); do
    echo "card 1 C$c: r$((c % 14)), r$(((c + 1 + c / 14) % 14)), x$((c % 5))"
  done
} | expect_refused_at_once "$too_many 14 $are_linked"

{
  printf 'hand 16\nredraws 3\nputback 1\n'
  seq -f 'need 1 rank %g' 13
  seq -f 'limit 4 suit %g' 4
  for c in $(seq 0 51); do echo "card 1 C$c: rank $((c / 4 + 1)), suit $((c % 4 + 1))"; done
} | expect_refused_at_once "$too_many 13 $are_linked $by_putback"

# ## Long files and long reports

# A card may have any number of lines. These add up to 4 aces in 52 cards, of which 5 are dealt.
{
  printf 'hand 5\nneed 1 ace\ncard 1 Ace: ace\n'
  seq 200000 | sed 's/.*/card 0 ACE: Ace, ace/'
  seq 48 | sed 's/.*/card 1 Other/'
  echo 'card 3 ace'
} | expect_overall 18472/54145

# The most redraws that are accepted. One more is refused.
lands='hand 7\nredraws %s\nneed 2 land\ncard 24 Forest: land\ncard 36 Other\n'
printf "$lands" 1000 | expect_exit 0
test "$(grep -c '^Attempt ' out)" = 1001
grep -q '^  Some hand is playable  *>99.99%' out
printf "$lands" 1001 | expect_refused_at_once 'line 2: there can be at most 1000 redraws'
