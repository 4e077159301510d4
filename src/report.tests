import ./deck_file

fn report_for(file: Str) -> Text {
  parsed = deck_file.parse(file)
  write(parsed, odds.of_deck(parsed))
}

test "the report has the deck, each attempt and the overall odds" {
  // Only one of the 10 hands of three is bad: two Forests and the Dragon. Five hands of two are
  // playable: the Elf or the Rat with either Forest, and the Elf with the Rat.
  file = """
    hand 3
    redraws 2
    shrink 1
    need 1 land
    need 1 attacker
    card 2 Forest: land
    card 1 Elf: land, attacker
    card 1 Rat: attacker
    card 1 Dragon
    """
  expect report_for(file) == """
    Deck: 5 cards

    A playable hand needs
      1 land      3 cards can fill this
      1 attacker  2 cards can fill this

    Cards that fill no need
      1 Dragon

    Attempt 1: 3 cards
      This hand is playable         90.00%  9/10

    Attempt 2: 2 cards
      This hand is playable         50.00%  1/2
      It's the first playable one    5.00%  1/20

    Attempt 3: 1 card
      This hand is playable          0.00%  0/1
      It's the first playable one    0.00%  0/1

    Overall
      Some hand is playable         95.00%  19/20
      No hand is playable            5.00%  1/20

    """
}

test "a misspelled role stands out" {
  report = report_for("hand 1\nneed 1 land\ncard 2 Forest: lnad, green\ncard 1 Elf: green")
  expect report.contains("  1 land  0 cards can fill this\nRoles that nothing needs: green, lnad\n")
}

test "a role's name can't control the terminal" {
  expect not report_for("hand 1\nneed 1 a\u{1b}[2J\ncard 1 A: b\u{1b}[2J").has('\u{1b}')
}

test "a limited role's name can't control the terminal" {
  report = report_for("hand 1\nneed 1 a\nlimit 0 b\u{1b}[2J\ncard 1 A: a\ncard 0 B: b\u{1b}[2J")
  expect report.contains("at most\n  0 b\u{fffd}[2j  0 cards in the deck\n\nAttempt 1")
}

test "a card's name can't control the terminal" {
  report = report_for("hand 1\nneed 1 a\ncard 1 \u{0}A\u{1b}[2J\u{9b}\u{7f}\u{1f}")
  expect report.contains("\n  1 \u{fffd}A\u{fffd}[2J\u{fffd}\u{fffd}\u{fffd}\n\nAttempt 1")
}

test "a card with a forgotten colon is listed as filling no need" {
  file = """
    hand 7
    need 2 land
    card 20 Forest: land
    card 4 Island land
    card 36 Other
    """
  expect report_for(file) == """
    Deck: 60 cards

    A playable hand needs
      2 land  20 cards can fill this

    Cards that fill no need
      4 Island land
      36 Other

    Attempt 1: 7 cards
      This hand is playable         75.30%  1466/1947

    Overall
      Some hand is playable         75.30%  1466/1947
      No hand is playable           24.70%  481/1947

    """
}

test "a card with a full-width colon, or a colon after its roles, is listed" {
  file = """
    hand 7
    redraws 1
    shrink 1
    need 2 land
    card 36 Other
    card 16 Forest: land
    card 4 Swamp\u{ff1a}land
    card 4 Island: land, cost:1
    """
  expect report_for(file) == """
    Deck: 60 cards

    A playable hand needs
      2 land  16 cards can fill this
    Roles that nothing needs: 1

    Cards that fill no need
      36 Other
      4 Swamp\u{ff1a}land
      4 Island: land, cost

    Attempt 1: 7 cards
      This hand is playable         60.83%  177986/292581

    Attempt 2: 6 cards
      This hand is playable         51.19%  16642/32509
      It's the first playable one   20.05%  1907089990/9511515729

    Overall
      Some hand is playable         80.88%  854804096/1056835081
      No hand is playable           19.12%  202030985/1056835081

    """
}

test "the list is left out if every card that has a copy fills a need" {
  file = """
    hand 3
    need 1 land
    need 1 attacker
    card 4 Forest: land
    card 0 Sideboard card
    card 3 Wolf: attacker, beast
    card 1 Elf: land, attacker
    """
  expect report_for(file) == """
    Deck: 8 cards

    A playable hand needs
      1 land      5 cards can fill this
      1 attacker  4 cards can fill this
    Roles that nothing needs: beast

    Attempt 1: 3 cards
      This hand is playable         91.07%  51/56

    Overall
      Some hand is playable         91.07%  51/56
      No hand is playable            8.93%  5/56

    """
}

test "a listed card has its name as it was read, and a need for 0 cards counts" {
  file = """
    hand 4
    card 2   ZOMBIE \t Hor\u{200b}de  : undead
    card 1 Circle of Protection: Red:
    card 3 Bolt: removal
    card 5 Forest: Land
    card 1 Android #17: ally
    need 1 land
    need 0 removal
    """
  expect report_for(file) == """
    Deck: 12 cards

    A playable hand needs
      1 land     5 cards can fill this
      0 removal  3 cards can fill this
    Roles that nothing needs: ally, undead

    Cards that fill no need
      2 ZOMBIE Horde
      1 Circle of Protection: Red
      1 Android #17

    Attempt 1: 4 cards
      This hand is playable         92.93%  92/99

    Overall
      Some hand is playable         92.93%  92/99
      No hand is playable            7.07%  7/99

    """
}

test "limits have a section, and a card with two limited roles counts toward both" {
  file = """
    hand 5
    redraws 1
    shrink 1
    need 1 starter
    limit 1 normal summon
    limit 0 brick
    limit 1 slow
    card 9 Starter: starter
    card 3 Slow Starter: starter, slow, normal summon
    card 5 Helper: normal summon
    card 1 Brick: brick
    card 22 Other
    """
  expect report_for(file) == """
    Deck: 40 cards

    A playable hand needs
      1 starter  12 cards can fill this

    A playable hand has at most
      1 normal summon  8 cards in the deck
      0 brick          1 card in the deck
      1 slow           3 cards in the deck

    Cards that fill no need
      5 Helper
      1 Brick
      22 Other

    Attempt 1: 5 cards
      This hand is playable         54.52%  1533/2812

    Attempt 2: 4 cards
      This hand is playable         57.35%  5241/9139
      It's the first playable one   26.08%  6703239/25698868

    Overall
      Some hand is playable         80.60%  10356663/12849434
      No hand is playable           19.40%  2492771/12849434

    """
}

test "an attempt that puts cards back says how many it keeps" {
  file = """
    hand 7
    redraws 2
    putback 1
    need 2 land
    limit 4 land
    card 24 Forest: land
    card 36 Other
    """
  expect report_for(file) == """
    Deck: 60 cards

    A playable hand needs
      2 land  24 cards can fill this

    A playable hand has at most
      4 land  24 cards in the deck

    Cards that fill no need
      36 Other

    Attempt 1: 7 cards
      This hand is playable         77.46%  125902/162545

    Attempt 2: 7 cards, keep 6
      This hand is playable         84.39%  137172/162545
      It's the first playable one   19.02%  5026393596/26420877025

    Attempt 3: 7 cards, keep 5
      This hand is playable         85.64%  417634/487635
      It's the first playable one    3.01%  388292220822926/12883744368085875

    Overall
      Some hand is playable         99.49%  12818661439613036/12883744368085875
      No hand is playable            0.51%  65082928472839/12883744368085875

    """
}

test "a flexible card is exempt from a limit on a role that it doesn't have" {
  file = """
    hand 7
    redraws 3
    putback 1
    need 2 resource
    need 1 cheap attacker
    limit 4 plain land
    limit 2 expensive
    card 20 Forest: resource, plain land
    card 4 Grove Elf: resource, cheap attacker
    card 8 Young Wolf: cheap attacker
    card 6 Old Dragon: expensive, flier
    card 22 Everything else
    """
  expect report_for(file) == """
    Deck: 60 cards

    A playable hand needs
      2 resource        24 cards can fill this
      1 cheap attacker  12 cards can fill this
    Roles that nothing needs: flier

    A playable hand has at most
      4 plain land  20 cards in the deck
      2 expensive   6 cards in the deck

    Cards that fill no need
      6 Old Dragon
      22 Everything else

    Attempt 1: 7 cards
      This hand is playable         64.49%  3459046/5363985

    Attempt 2: 7 cards, keep 6
      This hand is playable         66.61%  4287307/6436782
      It's the first playable one   23.65%  8167058309273/34526802096270

    Attempt 3: 7 cards, keep 5
      This hand is playable         66.74%  715972/1072797
      It's the first playable one    7.91%  293163238070470330/3704024970847216719

    Attempt 4: 7 cards, keep 4
      This hand is playable         66.74%  715972/1072797
      It's the first playable one    2.63%  104607972424495575502250/3973666876649981554493043

    Overall
      Some hand is playable         98.69%  7843065039550345431957961/7947333753299963108986086
      No hand is playable            1.31%  104268713749617677028125/7947333753299963108986086

    """
}

test "the cards that are kept have to meet the needs within the limit" {
  file = """
    hand 4
    redraws 3
    putback 1
    need 1 white
    need 1 blue
    limit 1 costly
    card 1 Knight: white, costly
    card 1 Wizard: blue, costly
    card 1 Squire: white
    card 3 Other
    """
  expect report_for(file) == """
    Deck: 6 cards

    A playable hand needs
      1 white  2 cards can fill this
      1 blue   1 card can fill this

    A playable hand has at most
      1 costly  2 cards in the deck

    Cards that fill no need
      3 Other

    Attempt 1: 4 cards
      This hand is playable         20.00%  1/5

    Attempt 2: 4 cards, keep 3
      This hand is playable         40.00%  2/5
      It's the first playable one   32.00%  8/25

    Attempt 3: 4 cards, keep 2
      This hand is playable         40.00%  2/5
      It's the first playable one   19.20%  24/125

    Attempt 4: 4 cards, keep 1
      This hand is playable          0.00%  0/1
      It's the first playable one    0.00%  0/1

    Overall
      Some hand is playable         71.20%  89/125
      No hand is playable           28.80%  36/125

    """
}

test "putback 0 changes nothing" {
  file = "hand 2\nredraws 1\nneed 1 a\nlimit 1 a\ncard 3 A: a\ncard 2 B\n"
  expect report_for(file + "putback 0") == report_for(file)
}

test "60 different cards have five needs and three limits, and some go back" {
  // Each word is a card's roles, with a letter for each.
  cards = """
    w cdey bex bw acdx cdx c acdey ey a cdex aby cx x ady dw ce dx aw y dy cy bcy ade ay bcx bx
    abdew dey acey dex - cdy bd abcy acy abcw d ex abc adw acx ew bde be b abcdex adew abey abcey
    aey bdex bcde cex adex aex cw abdy bcdy dew
    """

  var file = "hand 7\nredraws 2\nputback 1\nlimit 3 w\nlimit 2 x\nlimit 1 y\n"
  for role in "abcde".chars { file += "need 1 {role}\n" }
  for index, word in cards.words().list() {
    roles = word.trim_prefix("-").char_list().map(role => "{role}")
    file += "card 1 C{index + 1}: {roles.join(", ")}\n"
  }

  expect report_for(file) == """
    Deck: 60 cards

    A playable hand needs
      1 a  24 cards can fill this
      1 b  21 cards can fill this
      1 c  24 cards can fill this
      1 d  26 cards can fill this
      1 e  26 cards can fill this

    A playable hand has at most
      3 w  11 cards in the deck
      2 x  17 cards in the deck
      1 y  20 cards in the deck

    Cards that fill no need
      1 C1
      1 C14
      1 C20
      1 C32

    Attempt 1: 7 cards
      This hand is playable          8.71%  22645/260072

    Attempt 2: 7 cards, keep 6
      This hand is playable         32.17%  20710333/64367820
      It's the first playable one   29.37%  4917192233191/16740267683040

    Attempt 3: 7 cards, keep 5
      This hand is playable         53.34%  13732717/25747128
      It's the first playable one   33.03%  142346013430052653433/431013814789494309120

    Overall
      Some hand is playable         71.11%  306478844065188818081/431013814789494309120
      No hand is playable           28.89%  124534970724305491039/431013814789494309120

    """
}

test "a card's later line adds copies that have its roles" {
  file = """
    hand 7
    redraws 1
    shrink 1
    need 2 land
    card 20 Forest: land
    card 36 Spells
    card 4 forest
    """
  expect report_for(file) == """
    Deck: 60 cards

    A playable hand needs
      2 land  24 cards can fill this

    Cards that fill no need
      36 Spells

    Attempt 1: 7 cards
      This hand is playable         85.73%  139357/162545

    Attempt 2: 6 cards
      This hand is playable         78.04%  25369/32509
      It's the first playable one   11.13%  588256372/5284175405

    Overall
      Some hand is playable         96.87%  1023722617/1056835081
      No hand is playable            3.13%  33112464/1056835081

    """
}

test "a repeated card has one row with its total, or none if that's 0" {
  file = """
    hand 5
    need 2 land
    card 0 Old Dragon
    card 10 Forest: land
    card 0 Spare
    card 6 Giant
    card 3 OLD   dragon
    card 0 spare
    card 0 Giant
    card 1 old dragon
    """
  expect report_for(file) == """
    Deck: 20 cards

    A playable hand needs
      2 land  10 cards can fill this

    Cards that fill no need
      4 Old Dragon
      6 Giant

    Attempt 1: 5 cards
      This hand is playable         84.83%  274/323

    Overall
      Some hand is playable         84.83%  274/323
      No hand is playable           15.17%  49/323

    """
}

test "a repeated card counts toward needs and limits with all its copies" {
  file = """
    hand 7
    redraws 2
    putback 1
    need 2 resource
    need 1 cheap attacker
    limit 4 plain land
    card 12 Forest: resource, plain land
    card 2 Grove Elf: resource, cheap attacker
    card 5 Forest: plain land, resource
    card 8 Young Wolf: cheap attacker
    card 28 Everything else
    card 3 Forest
    card 2 Grove Elf
    """
  expect report_for(file) == """
    Deck: 60 cards

    A playable hand needs
      2 resource        24 cards can fill this
      1 cheap attacker  12 cards can fill this

    A playable hand has at most
      4 plain land  20 cards in the deck

    Cards that fill no need
      28 Everything else

    Attempt 1: 7 cards
      This hand is playable         65.00%  3486836/5363985

    Attempt 2: 7 cards, keep 6
      This hand is playable         66.62%  714680/1072797
      It's the first playable one   23.31%  268312169464/1150893403209

    Attempt 3: 7 cards, keep 5
      This hand is playable         66.74%  715972/1072797
      It's the first playable one    7.80%  481304278706911876/6173374951412027865

    Overall
      Some hand is playable         96.11%  1186700656300184528/1234674990282405573
      No hand is playable            3.89%  47974333982221045/1234674990282405573

    """
}

test "a repeated card's name may have a colon in it" {
  file = """
    hand 5
    card 1 Elf: Scout: ally
    card 2 Elf
    need 2 ally
    card 1 Elf: Scout:
    card 2 Elf
    """
  expect report_for(file) == """
    Deck: 6 cards

    A playable hand needs
      2 ally  2 cards can fill this

    Cards that fill no need
      4 Elf

    Attempt 1: 5 cards
      This hand is playable         66.67%  2/3

    Overall
      Some hand is playable         66.67%  2/3
      No hand is playable           33.33%  1/3

    """
}

test "a role that nothing needs is listed, whichever of a card's lines gave it" {
  file = """
    hand 7
    need 2 land
    card 4 Forest
    card 36 Other
    card 18 forest: land, basic
    card 2 FOREST: Basic, land, land
    """
  expect report_for(file) == """
    Deck: 60 cards

    A playable hand needs
      2 land  24 cards can fill this
    Roles that nothing needs: basic

    Cards that fill no need
      36 Other

    Attempt 1: 7 cards
      This hand is playable         85.73%  139357/162545

    Overall
      Some hand is playable         85.73%  139357/162545
      No hand is playable           14.27%  23188/162545

    """
}

test "a name may be like a limited role, and a limit's only card may have 0 copies" {
  file = """
    hand 7
    need 2 land
    limit 1 slow
    card 20 Forest: land
    card 4 Marsh: Slow Water: land
    card 0 Bog: land, slow
    card 36 Slow
    """
  expect report_for(file) == """
    Deck: 60 cards

    A playable hand needs
      2 land  24 cards can fill this

    A playable hand has at most
      1 slow  0 cards in the deck

    Cards that fill no need
      36 Slow

    Attempt 1: 7 cards
      This hand is playable         85.73%  139357/162545

    Overall
      Some hand is playable         85.73%  139357/162545
      No hand is playable           14.27%  23188/162545

    """
}

test "a tiny chance isn't shown as none, nor its opposite as certain" {
  var file = "hand 5\ncard 35 Other\n"
  for piece in ["head", "left arm", "right arm", "left leg", "right leg"] {
    file += "need 1 {piece}\ncard 1 {piece}: {piece}\n"
  }

  report = report_for(file)
  expect report.contains("  This hand is playable         <0.01%  1/658008\n")
  expect report.contains("  No hand is playable          >99.99%  658007/658008\n")
}

test "a halfway percentage rounds up, and a hand may shrink to nothing" {
  report = report_for("hand 1\nredraws 1\nshrink 1\nneed 1 ace\ncard 1 Ace: ace\ncard 31 Other\n")
  expect report.ends_with("""
    Attempt 2: 0 cards
      This hand is playable          0.00%  0/1
      It's the first playable one    0.00%  0/1

    Overall
      Some hand is playable          3.13%  1/32
      No hand is playable           96.88%  31/32

    """)
}

test "a fourth limit that no hand can break is listed, and leaves room for 13 linked needs" {
  var file = "hand 13\nlimit 1 w\nlimit 1 x\nlimit 0 y\nlimit 13 z\n"
  for index in 0..13 { file += "need 1 r{index}\n" }
  for index, limited in "w x - - - z - - - - - - - w x y".words().list() {
    file += "card 1 C{index}: r{index % 13}, r{(index + 1) % 13}"
    file += if limited == "-" { "\n" } else { ", {limited}\n" }
  }

  report = report_for(file)
  expect report.contains("  0 y   1 card in the deck\n  13 z  1 card in the deck\n")
  expect report.contains("  Some hand is playable          0.71%  1/140\n")
}
