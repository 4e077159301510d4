import ./deck_file

fn report_for(file: Str) -> Text {
  parsed = deck_file.parse(file)
  write(parsed, odds.of_deck(parsed))
}

test "the report has the deck, each attempt and the overall odds" {
  // Only one of the 10 hands of three is bad: two Forests and the Dragon. Five hands of two are
  // playable: the Elf or the Rat with either Forest, and the Elf with the Rat.
  file = """
    hand 3
    redraws 2
    shrink 1
    need 1 land
    need 1 attacker
    card 2 Forest: land
    card 1 Elf: land, attacker
    card 1 Rat: attacker
    card 1 Dragon
    """
  expect report_for(file) == """
    Deck: 5 cards

    A playable hand needs
      1 land      3 cards can fill this
      1 attacker  2 cards can fill this

    Attempt 1: 3 cards
      This hand is playable         90.00%  9/10

    Attempt 2: 2 cards
      This hand is playable         50.00%  1/2
      It's the first playable one    5.00%  1/20

    Attempt 3: 1 card
      This hand is playable          0.00%  0/1
      It's the first playable one    0.00%  0/1

    Overall
      Some hand is playable         95.00%  19/20
      No hand is playable            5.00%  1/20

    """
}

test "a misspelled role stands out" {
  report = report_for("hand 1\nneed 1 land\ncard 2 Forest: lnad, green\ncard 1 Elf: green")
  expect report.contains("  1 land  0 cards can fill this\nRoles that nothing needs: green, lnad\n")
}

test "a role's name can't control the terminal" {
  expect not report_for("hand 1\nneed 1 a\u{1b}[2J\ncard 1 A: b\u{1b}[2J").has('\u{1b}')
}
