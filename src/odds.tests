import ./deck_file

fn odds_of(rule: Str) -> Odds {
  of_deck(deck_file.parse("card 2 A: a\ncard 3 B\nneed 1 a\n{rule}"))
}

fn fractions(chances: [Chance]) -> Text { chances.map(item => item.fraction_text()).join(" ") }

test "with no redraw, the overall chance is the first hand's" {
  odds = odds_of("hand 2")
  expect fractions(odds.playable + odds.first_playable + [odds.overall]) == "7/10 7/10 7/10"
}

test "each redraw is dealt from the whole deck" {
  odds = odds_of("hand 2\nredraws 2")
  expect fractions(odds.playable) == "7/10 7/10 7/10"
  expect fractions(odds.first_playable) == "7/10 21/100 63/1000"
  expect odds.overall.fraction_text() == "973/1000"
}

test "hands may shrink to nothing" {
  odds = odds_of("hand 3\nredraws 3\nshrink 1")
  expect fractions(odds.playable) == "9/10 7/10 2/5 0/1"
  expect fractions(odds.first_playable) == "9/10 7/100 3/250 0/1"
  expect odds.overall.fraction_text() == "491/500"
}

test "a redraw never happens after a hand that's sure to be playable" {
  odds = odds_of("hand 5\nredraws 1\nshrink 4")
  expect fractions(odds.playable) == "1/1 2/5"
  expect fractions(odds.first_playable) == "1/1 0/1"
  expect odds.overall.fraction_text() == "1/1"
}
