fn chance(favorable: Int, possible: Int) -> Chance {
  Chance.new(Integer.from_int(favorable), Integer.from_int(possible))
}

expect chance(6, 16).fraction_text() == "3/8"
expect chance(0, 16).fraction_text() == "0/1"
expect chance(16, 16).fraction_text() == "1/1"
expect chance(6, 16).opposite().fraction_text() == "5/8"
expect chance(2, 3).and_also(chance(3, 10)).fraction_text() == "1/5"

test "a fraction is written in lowest terms" (favorable: u16, others: u16) {
  possible = Int(favorable) + others + 1
  divisor = possible.gcd(favorable)
  expect chance(favorable, possible).fraction_text() == "{favorable / divisor}/{possible / divisor}"
}

test "a percentage is rounded to two places, and is only 0 or 100 if that's exact" {
  for (favorable, possible, shown) in [
    (0, 7, "0.00%"),
    (1, 20_001, "<0.01%"),
    (1, 20_000, "0.01%"),
    (1, 32, "3.13%"),
    (1, 3, "33.33%"),
    (2, 3, "66.67%"),
    (101, 200, "50.50%"),
    (19_998, 19_999, "99.99%"),
    (19_999, 20_000, ">99.99%"),
    (7, 7, "100.00%"),
  ] {
    expect chance(favorable, possible).percent_text() == shown
  }
}
