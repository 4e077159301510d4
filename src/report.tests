import random
import ./deck_file
import ./drawn_files

const needs_heading = "A playable hand needs"
const limits_heading = "A playable hand has at most"
const idle_heading = "Cards that fill no need"

fn report_for(file: Str) -> Text {
  parsed = deck_file.parse(file)
  write(parsed, odds.of_deck(parsed))
}

// Returns the rest of the section that has this heading, without its indentation.
fn lines_under(report: Str, heading: Str) -> List<Text> {
  (_, some(below)) = report.cut_text("\n{heading}\n") else panic("the report has that section")
  below.cut_text("\n\n").0.lines().map(line => "{line.trim_prefix("  ")}")
}

// Returns the rest of each line that begins with this label.
fn labeled(report: Str, label: Str) -> List<Text> {
  report.lines()
    .filter_map(line => line.trim_start().strip_prefix(label).map(rest => "{rest.trim_start()}"))
}

fn overall_of(report: Str) -> Text { labeled(report, "Some hand is playable").join("\n") }

// ## Whole reports

test "the report has the deck, each attempt and the overall odds" {
  // Only one of the 10 hands of three is bad: two Forests and the Dragon. Five hands of two are
  // playable: the Elf or the Rat with either Forest, and the Elf with the Rat.
  file = """
    hand 3
    redraws 2
    shrink 1
    need 1 land
    need 1 attacker
    card 2 Forest: land
    card 1 Elf: land, attacker
    card 1 Rat: attacker
    card 1 Dragon
    """
  expect report_for(file) == """
    Deck: 5 cards

    A playable hand needs
      1 land      3 cards can fill this
      1 attacker  2 cards can fill this

    Cards that fill no need
      1 Dragon

    Attempt 1: 3 cards
      This hand is playable         90.00%  9/10

    Attempt 2: 2 cards
      This hand is playable         50.00%  1/2
      It's the first playable one    5.00%  1/20

    Attempt 3: 1 card
      This hand is playable          0.00%  0/1
      It's the first playable one    0.00%  0/1

    Overall
      Some hand is playable         95.00%  19/20
      No hand is playable            5.00%  1/20

    """
}

test "every section is in its place, for a deck that exempts a flexible card from a limit" {
  file = """
    hand 7
    redraws 3
    putback 1
    need 2 resource
    need 1 cheap attacker
    limit 4 plain land
    limit 2 expensive
    card 20 Forest: resource, plain land
    card 4 Grove Elf: resource, cheap attacker
    card 8 Young Wolf: cheap attacker
    card 6 Old Dragon: expensive, flier
    card 22 Everything else
    """
  expect report_for(file) == """
    Deck: 60 cards

    A playable hand needs
      2 resource        24 cards can fill this
      1 cheap attacker  12 cards can fill this
    Roles that nothing needs: flier

    A playable hand has at most
      4 plain land  20 cards in the deck
      2 expensive   6 cards in the deck

    Cards that fill no need
      6 Old Dragon
      22 Everything else

    Attempt 1: 7 cards
      This hand is playable         64.49%  3459046/5363985

    Attempt 2: 7 cards, keep 6
      This hand is playable         66.61%  4287307/6436782
      It's the first playable one   23.65%  8167058309273/34526802096270

    Attempt 3: 7 cards, keep 5
      This hand is playable         66.74%  715972/1072797
      It's the first playable one    7.91%  293163238070470330/3704024970847216719

    Attempt 4: 7 cards, keep 4
      This hand is playable         66.74%  715972/1072797
      It's the first playable one    2.63%  104607972424495575502250/3973666876649981554493043

    Overall
      Some hand is playable         98.69%  7843065039550345431957961/7947333753299963108986086
      No hand is playable            1.31%  104268713749617677028125/7947333753299963108986086

    """
}

test "every line of a drawn deck's report is the model's" (seed: u64) {
  var rng = random.new(seed)
  game = drawn_files.random_game(edit rng)
  expect write(game, odds.of_deck(game))
    == drawn_files.expected_rules(game)
      + drawn_files.expected_list(game)
      + drawn_files.expected_odds(game)
}

// ## Roles that nothing needs

test "a misspelled role stands out" {
  report = report_for("hand 1\nneed 1 land\ncard 2 Forest: lnad, green\ncard 1 Elf: green")
  expect report.contains("  1 land  0 cards can fill this\nRoles that nothing needs: green, lnad\n")
}

test "a role that nothing needs is listed, whichever of a card's lines gave it" {
  file = """
    hand 7
    need 2 land
    card 4 Forest
    card 36 Other
    card 18 forest: land, basic
    card 2 FOREST: Basic, land, land
    """
  report = report_for(file)
  expect lines_under(report, needs_heading)
    == ["2 land  24 cards can fill this", "Roles that nothing needs: basic"]
  expect lines_under(report, idle_heading) == ["36 Other"]
  expect overall_of(report) == "85.73%  139357/162545"
}

// ## Cards that fill no need

test "a card with a forgotten colon is listed as filling no need" {
  file = """
    hand 7
    need 2 land
    card 20 Forest: land
    card 4 Island land
    card 36 Other
    """
  report = report_for(file)
  expect lines_under(report, needs_heading) == ["2 land  20 cards can fill this"]
  expect lines_under(report, idle_heading) == ["4 Island land", "36 Other"]
  expect overall_of(report) == "75.30%  1466/1947"
}

test "a card with a full-width colon, or a colon after its roles, is listed" {
  file = """
    hand 7
    redraws 1
    shrink 1
    need 2 land
    card 36 Other
    card 16 Forest: land
    card 4 Swamp\u{ff1a}land
    card 4 Island: land, cost:1
    """
  report = report_for(file)
  expect lines_under(report, needs_heading)
    == ["2 land  16 cards can fill this", "Roles that nothing needs: 1"]
  expect lines_under(report, idle_heading)
    == ["36 Other", "4 Swamp\u{ff1a}land", "4 Island: land, cost"]
  expect labeled(report, "This hand is playable")
    == ["60.83%  177986/292581", "51.19%  16642/32509"]
  expect overall_of(report) == "80.88%  854804096/1056835081"
}

test "the list is left out if every card that has a copy fills a need" {
  file = """
    hand 3
    need 1 land
    need 1 attacker
    card 4 Forest: land
    card 0 Sideboard card
    card 3 Wolf: attacker, beast
    card 1 Elf: land, attacker
    """
  report = report_for(file)
  expect lines_under(report, needs_heading) == [
    "1 land      5 cards can fill this",
    "1 attacker  4 cards can fill this",
    "Roles that nothing needs: beast",
  ]
  expect not report.contains(idle_heading)
  expect overall_of(report) == "91.07%  51/56"
}

test "a listed card has its name as it was read, and a need for 0 cards counts" {
  file = """
    hand 4
    card 2   ZOMBIE \t Hor\u{200b}de  : undead
    card 1 Circle of Protection: Red:
    card 3 Bolt: removal
    card 5 Forest: Land
    card 1 Android #17: ally
    need 1 land
    need 0 removal
    """
  report = report_for(file)
  expect lines_under(report, needs_heading) == [
    "1 land     5 cards can fill this",
    "0 removal  3 cards can fill this",
    "Roles that nothing needs: ally, undead",
  ]
  expect lines_under(report, idle_heading)
    == ["2 ZOMBIE Horde", "1 Circle of Protection: Red", "1 Android #17"]
  expect overall_of(report) == "92.93%  92/99"
}

// ## Cards on several lines

test "a card's later line adds copies that have its roles" {
  file = """
    hand 7
    redraws 1
    shrink 1
    need 2 land
    card 20 Forest: land
    card 36 Spells
    card 4 forest
    """
  report = report_for(file)
  expect lines_under(report, needs_heading) == ["2 land  24 cards can fill this"]
  expect lines_under(report, idle_heading) == ["36 Spells"]
  expect labeled(report, "This hand is playable")
    == ["85.73%  139357/162545", "78.04%  25369/32509"]
  expect overall_of(report) == "96.87%  1023722617/1056835081"
}

test "a repeated card has one row with its total, or none if that's 0" {
  file = """
    hand 5
    need 2 land
    card 0 Old Dragon
    card 10 Forest: land
    card 0 Spare
    card 6 Giant
    card 3 OLD   dragon
    card 0 spare
    card 0 Giant
    card 1 old dragon
    """
  report = report_for(file)
  expect lines_under(report, idle_heading) == ["4 Old Dragon", "6 Giant"]
  expect overall_of(report) == "84.83%  274/323"
}

test "a repeated card counts toward needs and limits with all its copies" {
  file = """
    hand 7
    redraws 2
    putback 1
    need 2 resource
    need 1 cheap attacker
    limit 4 plain land
    card 12 Forest: resource, plain land
    card 2 Grove Elf: resource, cheap attacker
    card 5 Forest: plain land, resource
    card 8 Young Wolf: cheap attacker
    card 28 Everything else
    card 3 Forest
    card 2 Grove Elf
    """
  report = report_for(file)
  expect lines_under(report, needs_heading)
    == ["2 resource        24 cards can fill this", "1 cheap attacker  12 cards can fill this"]
  expect lines_under(report, limits_heading) == ["4 plain land  20 cards in the deck"]
  expect lines_under(report, idle_heading) == ["28 Everything else"]
  expect labeled(report, "This hand is playable")
    == ["65.00%  3486836/5363985", "66.62%  714680/1072797", "66.74%  715972/1072797"]
  expect overall_of(report) == "96.11%  1186700656300184528/1234674990282405573"
}

test "a repeated card's name may have a colon in it" {
  file = """
    hand 5
    card 1 Elf: Scout: ally
    card 2 Elf
    need 2 ally
    card 1 Elf: Scout:
    card 2 Elf
    """
  report = report_for(file)
  expect lines_under(report, needs_heading) == ["2 ally  2 cards can fill this"]
  expect lines_under(report, idle_heading) == ["4 Elf"]
  expect overall_of(report) == "66.67%  2/3"
}

// ## Limits

test "limits have a section, and a card with two limited roles counts toward both" {
  file = """
    hand 5
    redraws 1
    shrink 1
    need 1 starter
    limit 1 normal summon
    limit 0 brick
    limit 1 slow
    card 9 Starter: starter
    card 3 Slow Starter: starter, slow, normal summon
    card 5 Helper: normal summon
    card 1 Brick: brick
    card 22 Other
    """
  report = report_for(file)
  expect lines_under(report, limits_heading) == [
    "1 normal summon  8 cards in the deck",
    "0 brick          1 card in the deck",
    "1 slow           3 cards in the deck",
  ]
  expect lines_under(report, idle_heading) == ["5 Helper", "1 Brick", "22 Other"]
  expect labeled(report, "This hand is playable") == ["54.52%  1533/2812", "57.35%  5241/9139"]
  expect overall_of(report) == "80.60%  10356663/12849434"
}

test "a name may be like a limited role, and a limit's only card may have 0 copies" {
  file = """
    hand 7
    need 2 land
    limit 1 slow
    card 20 Forest: land
    card 4 Marsh: Slow Water: land
    card 0 Bog: land, slow
    card 36 Slow
    """
  report = report_for(file)
  expect lines_under(report, limits_heading) == ["1 slow  0 cards in the deck"]
  expect lines_under(report, idle_heading) == ["36 Slow"]
  expect overall_of(report) == "85.73%  139357/162545"
}

test "a fourth limit that no hand can break is listed, and leaves room for 13 linked needs" {
  var file = "hand 13\nlimit 1 w\nlimit 1 x\nlimit 0 y\nlimit 13 z\n"
  for index in 0..13 { file += "need 1 r{index}\n" }
  for index, limited in "w x - - - z - - - - - - - w x y".words().list() {
    file += "card 1 C{index}: r{index % 13}, r{(index + 1) % 13}"
    file += if limited == "-" { "\n" } else { ", {limited}\n" }
  }

  report = report_for(file)
  expect report.contains("  0 y   1 card in the deck\n  13 z  1 card in the deck\n")
  expect report.contains("  Some hand is playable          0.71%  1/140\n")
}

// ## Putting cards back

test "an attempt that puts cards back says how many it keeps" {
  file = """
    hand 7
    redraws 2
    putback 1
    need 2 land
    limit 4 land
    card 24 Forest: land
    card 36 Other
    """
  report = report_for(file)
  expect labeled(report, "Attempt") == ["1: 7 cards", "2: 7 cards, keep 6", "3: 7 cards, keep 5"]
  expect labeled(report, "This hand is playable")
    == ["77.46%  125902/162545", "84.39%  137172/162545", "85.64%  417634/487635"]
  expect overall_of(report) == "99.49%  12818661439613036/12883744368085875"
}

test "the cards that are kept have to meet the needs within the limit" {
  file = """
    hand 4
    redraws 3
    putback 1
    need 1 white
    need 1 blue
    limit 1 costly
    card 1 Knight: white, costly
    card 1 Wizard: blue, costly
    card 1 Squire: white
    card 3 Other
    """
  report = report_for(file)
  expect labeled(report, "This hand is playable")
    == ["20.00%  1/5", "40.00%  2/5", "40.00%  2/5", "0.00%  0/1"]
  expect overall_of(report) == "71.20%  89/125"
}

test "putback 0 changes nothing" {
  file = "hand 2\nredraws 1\nneed 1 a\nlimit 1 a\ncard 3 A: a\ncard 2 B\n"
  expect report_for(file + "putback 0") == report_for(file)
}

test "60 different cards have five needs and three limits, and some go back" {
  // Each word is a card's roles, with a letter for each.
  cards = """
    w cdey bex bw acdx cdx c acdey ey a cdex aby cx x ady dw ce dx aw y dy cy bcy ade ay bcx bx
    abdew dey acey dex - cdy bd abcy acy abcw d ex abc adw acx ew bde be b abcdex adew abey abcey
    aey bdex bcde cex adex aex cw abdy bcdy dew
    """

  var file = "hand 7\nredraws 2\nputback 1\nlimit 3 w\nlimit 2 x\nlimit 1 y\n"
  for role in "abcde".chars { file += "need 1 {role}\n" }
  for index, word in cards.words().list() {
    roles = word.trim_prefix("-").char_list().map(role => "{role}")
    file += "card 1 C{index + 1}: {roles.join(", ")}\n"
  }

  report = report_for(file)
  expect lines_under(report, needs_heading) == [
    "1 a  24 cards can fill this",
    "1 b  21 cards can fill this",
    "1 c  24 cards can fill this",
    "1 d  26 cards can fill this",
    "1 e  26 cards can fill this",
  ]
  expect lines_under(report, limits_heading)
    == ["3 w  11 cards in the deck", "2 x  17 cards in the deck", "1 y  20 cards in the deck"]
  expect lines_under(report, idle_heading) == ["1 C1", "1 C14", "1 C20", "1 C32"]
  expect labeled(report, "This hand is playable")
    == ["8.71%  22645/260072", "32.17%  20710333/64367820", "53.34%  13732717/25747128"]
  expect overall_of(report) == "71.11%  306478844065188818081/431013814789494309120"
}

// ## Percentages

test "a tiny chance isn't shown as none, nor its opposite as certain" {
  var file = "hand 5\ncard 35 Other\n"
  for piece in ["head", "left arm", "right arm", "left leg", "right leg"] {
    file += "need 1 {piece}\ncard 1 {piece}: {piece}\n"
  }

  report = report_for(file)
  expect report.contains("  This hand is playable         <0.01%  1/658008\n")
  expect report.contains("  No hand is playable          >99.99%  658007/658008\n")
}

test "a halfway percentage rounds up, and a hand may shrink to nothing" {
  report = report_for("hand 1\nredraws 1\nshrink 1\nneed 1 ace\ncard 1 Ace: ace\ncard 31 Other\n")
  expect report.ends_with("""
    Attempt 2: 0 cards
      This hand is playable          0.00%  0/1
      It's the first playable one    0.00%  0/1

    Overall
      Some hand is playable          3.13%  1/32
      No hand is playable           96.88%  31/32

    """)
}

// ## Control characters

test "a role's name can't control the terminal" {
  expect not report_for("hand 1\nneed 1 a\u{1b}[2J\ncard 1 A: b\u{1b}[2J").has('\u{1b}')
}

test "a limited role's name can't control the terminal" {
  report = report_for("hand 1\nneed 1 a\nlimit 0 b\u{1b}[2J\ncard 1 A: a\ncard 0 B: b\u{1b}[2J")
  expect report.contains("at most\n  0 b\u{fffd}[2j  0 cards in the deck\n\nAttempt 1")
}

test "a card's name can't control the terminal" {
  report = report_for("hand 1\nneed 1 a\ncard 1 \u{0}A\u{1b}[2J\u{9b}\u{7f}\u{1f}")
  expect report.contains("\n  1 \u{fffd}A\u{fffd}[2J\u{fffd}\u{fffd}\u{fffd}\n\nAttempt 1")
}
