import ./deck { Attempt }
import ./shorthand { card, limit }

test "a hand may have any of the cards, as far as the limits allow" {
  limits = [limit(1, "x")]
  scope = Scope.of_attempts([Attempt { dealt: 4, kept: 4 }], limits)
  cards = [card(2, "x"), card(2, ""), card(1, "x")]
  all_ways = times_choices(Census.empty_hand(), cards, limits, scope)
  expect List.filled_by(5, size => all_ways.hands(size, 0, scope).decimal()).join(" ")
    == "1 5 7 3 0"
}
