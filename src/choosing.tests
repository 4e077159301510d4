import ./deck { Attempt }

test "a hand may have any of the cards, as far as the limits allow" {
  limits = [Limit { role: "x", count: 1 }]
  scope = Scope.of_attempts([Attempt { dealt: 4, kept: 4 }], limits)
  cards = [
    Card { name: "A", copies: 2, roles: ["x"] },
    Card { name: "B", copies: 2, roles: [] },
    Card { name: "C", copies: 1, roles: ["x"] },
  ]
  all_ways = times_choices(Census.empty_hand(), cards, limits, scope)
  expect List.filled_by(5, size => all_ways.hands(size, 0, scope).decimal()).join(" ")
    == "1 5 7 3 0"
}
