import random
import ./drawn_files { is_card_line }

const sample = """
  # Lines may come in any order.
  need 2 resource
  card 5 Forest: resource

  card 2 Elf: resource, cheap attacker
  card 3 Dragon
  hand 4
  redraws 2
  shrink 1
  need 1 cheap attacker
  limit 3 resource
  """

fn cards_of(card_lines: Str) -> List<Card> {
  parse("hand 1\n{card_lines}\nneed 1 a\nneed 1 b").cards
}

fn roles_of(card_line: Str) -> List<Text> { parse("hand 1\nneed 1 a\n{card_line}").cards[0].roles }

fn name_of(card_line: Str) -> Text { parse("hand 1\nneed 1 a\n{card_line}").cards[0].name }

// ## Good lines

test "reads every kind of line" {
  expect parse(sample) == Deck {
    cards: [
      Card { name: "Forest", copies: 5, roles: ["resource"] },
      Card { name: "Elf", copies: 2, roles: ["resource", "cheap attacker"] },
      Card { name: "Dragon", copies: 3, roles: [] },
    ],
    needs: [Need { role: "resource", count: 2 }, Need { role: "cheap attacker", count: 1 }],
    limits: [Limit { role: "resource", count: 3 }],
    rule: DealRule { hand: 4, redraws: 2, shrink: 1 },
  }
}

expect parse("hand 1\nneed 1 a\ncard 1 A").rule == DealRule { hand: 1, redraws: 0, shrink: 0 }

expect roles_of("card 1 Ward #2: Red, Blue: a, b") == ["a", "b"]
expect roles_of("card 1 #1 Fan: a") == ["a"]
expect roles_of("card 1 Ward: Red:").is_empty()
expect roles_of("card 1 Ward # 2").is_empty()
expect roles_of("card 1 Elf:a,A , É") == ["a", "é"]

expect name_of("card 1 \u{a0} ZOMBIE \t\u{200b} Hor\u{200b}de\u{3000} : a") == "ZOMBIE Horde"
expect name_of("card 1 Ward #2: Red, Blue: a, b") == "Ward #2: Red, Blue"
expect name_of("card 1 Ward : Red :") == "Ward : Red"
expect name_of("card 1 Elf #1 pick: a") == "Elf #1 pick"
expect name_of("card 1 Ward # 2 ") == "Ward # 2"

// ## Case, spacing and invisible characters

test "case makes no difference, except that a card's name keeps it" {
  var intended = parse(sample)
  for edit card in intended.cards { card.name = card.name.upper_ascii() }
  expect parse(sample.upper_ascii()) == intended
}

test "spacing, line endings and a byte-order mark make no difference" {
  expect parse(sample.replace(" ", " \t\u{a0}")) == parse(sample)
  expect parse("\u{feff}" + sample.replace("\n", "\r\n")) == parse(sample)
}

test "a carriage return ends a line, so that it can't hide the next one" {
  expect parse(sample.replace("\n", "\r")) == parse(sample)
  expect parse("hand 1\nneed 1 a\ncard 4 Elf: a\rcard 3 Rat: b").cards.size == 2
  expect parse("hand 1\nneed 1 a\ncard 1 Rat\n# Elves\rcard 4 Elf: a").cards.size == 2
  expect parse("hand 1\r\nneed 1 a\rcard") fails Mistake { line: 3, .. }
}

test "a word processor's line break can't hide the next line" {
  expect parse("hand 1\nneed 1 a\ncard 4 Elf: a\u{2028}card 3 Rat: b").cards.size == 2
  expect parse("hand 1\nneed 1 a\ncard 1 Rat\n# Elves\u{b}card 4 Elf: a").cards.size == 2
}

fn chars_where(is_wanted: fn(Char) -> Bool) -> List<Char> {
  var chars = List<Char>()
  for code in 0..=0x10ffff {
    if Char.of(u32(code)) is some(char) and is_wanted(char) { chars.push(char) }
  }

  chars
}

test "every whitespace character is a space within a line, or else ends the line" {
  for space in chars_where(char => char.is_space()) {
    stands_for = if space == '\t' or unicode.category(space) is :space_separator {
      " "
    } else {
      "\n"
    }

    expect parse(sample.replace(stands_for, "{space}")) == parse(sample)
  }
}

test "an invisible character makes no difference, wherever it is" {
  intended = parse(sample)
  for mark in chars_where(char => unicode.is_default_ignorable(char)) {
    // Tags can be seen, since they choose which flag an emoji shows.
    if mark is '\u{e0020}'..='\u{e007f}' { continue }
    marked = sample.char_list().map(char => "{mark}{char}").join("") + "{mark}"
    expect parse(marked) == intended
  }
}

test "a role that looks the same is the same" {
  expect roles_of("card 1 Elf: a\u{200b}") == ["a"]

  // Some keyboards add U+FE0F to an emoji, and some don't.
  expect roles_of("card 1 Elf: ⚔\u{fe0f}") == roles_of("card 1 Elf: ⚔")
}

test "the flags of England and Scotland are different roles" {
  england = "\u{1f3f4}\u{e0067}\u{e0062}\u{e0065}\u{e006e}\u{e0067}\u{e007f}"
  scotland = "\u{1f3f4}\u{e0067}\u{e0062}\u{e0073}\u{e0063}\u{e0074}\u{e007f}"
  expect roles_of("card 1 Fan: {england}, {scotland}") == [england, scotland]
}

// ## Cards on several lines

test "a card's lines add up, and it has the spelling, the place and the roles of the first" {
  later = each("", ":", " : a, c", ": c, a", ": C, a, A")
  expect cards_of("card 0 Old Elf: a, c\ncard 1 Rat\ncard 2 OLD   elf{later}\ncard 3 old elf") == [
    Card { name: "Old Elf", copies: 5, roles: ["a", "c"] },
    Card { name: "Rat", copies: 1, roles: [] },
  ]
}

test "a line with no roles takes the card's, even from a line below it" {
  expect cards_of("card 4 Elf\ncard 20 Elf: a") == [Card { name: "Elf", copies: 24, roles: ["a"] }]
  expect cards_of("card 4 Elf:\ncard 0 ELF: b, c\ncard 2 elf")
    == [Card { name: "Elf", copies: 6, roles: ["b", "c"] }]
}

const other_roles_message =
  "\"Elf\" has different roles on an earlier line, so give these copies a name of their own"

test "the first line with more, fewer or other roles is refused, needed or not" {
  later = "card {each(0, 2)} ELF: {each("a", "d", "a, d", "a, c, b", "a, c, d")}"
  expect cards_of("card 4 Elf: a, c\ncard 1 Elf\n{later}\ncard 1 Elf: e") fails Mistake {
    line: 4,
    message: other_roles_message,
  }
}

test "a card's roles may not change, even if its first line had none or the new one is limited" {
  lines = each(
    "card 2 Elf\ncard 2 Elf: a\ncard 4 elf: Black",
    "limit 1 foil\ncard 20 Elf: a\ncard 4 Elf: a, foil",
  )
  expect cards_of(lines) fails Mistake { line: 4, message: other_roles_message }
}

test "the hand may be as large as all of a card's lines together" {
  file = "need 1 a\ncard 2 Elf\ncard 3 Elf\nhand"
  expect parse(file + " 5").rule.hand == 5
  expect parse(file + " 6") fails Mistake {
    line: none,
    message: "a hand of 6 can't be dealt from 5 cards",
  }
}

// ## Bad lines and bad files

test "a bad line is refused, with its number" {
  for (line, message) in [
    (
      "cards 4 Elf",
      "expected card, need, limit, hand, redraws, shrink or putback, but found \"cards\"",
    ),
    ("redraws", "expected a number after \"redraws\""),
    ("card Elf: a", "expected a whole number, 0 or more, but found \"Elf:\""),
    ("need -1 b", "expected a whole number, 0 or more, but found \"-1\""),
    ("redraws 99999999999999999999", "99999999999999999999 is too large"),
    ("redraws 9223372036854775807", "9223372036854775807 is too large"),
    ("hand 72057594037927936", "72057594037927936 is too large"),
    ("card 72057594037927936 Elf", "the deck is too large"),
    ("redraws 9999", "there can be at most 1000 redraws"),
    ("redraws 4294967296", "there can be at most 1000 redraws"),
    ("redraws 2 smaller", "unexpected \"smaller\" after the number"),
    ("shrink 1", "\"shrink\" is given twice"),
    ("putback 0", "\"putback\" and \"shrink\" can't both be given"),
    ("putback 1 card", "unexpected \"card\" after the number"),
    ("hand 0", "a hand has at least 1 card"),
    ("card 4 : a", "expected the card's name after the number"),
    ("card -2 Forest", "expected a whole number, 0 or more, but found \"-2\""),
    ("card 72057594037927936 Forest", "the deck is too large"),
    ("card 4 Forest: a,, b", "a role's name is missing"),
    ("card 4 Forest: a # foil", "a comment has to be on a line of its own"),
    ("card 24 Forest: land # note: basic", "a comment has to be on a line of its own"),
    ("card 4 Elf: a,, b", "a role's name is missing"),
    ("card 4 Elf: a # the best", "a comment has to be on a line of its own"),
    ("card 4 Elf: a # note: the best", "a comment has to be on a line of its own"),
    ("card 4 Elf # used to be: a", "a comment has to be on a line of its own"),
    ("card 4 Elf: a #note: the best", "a comment has to be on a line of its own"),
    ("card 4 Elf: a# note: the best", "a comment has to be on a line of its own"),
    ("card 4 Elf: a ## to do:", "a comment has to be on a line of its own"),
    ("card 4 Elf: a #1 pick: the best", "a comment has to be on a line of its own"),
    ("card 4 Elf #was: a", "a comment has to be on a line of its own"),
    ("card 1 Ward: Red, #2: a, b", "a comment has to be on a line of its own"),
    ("need 1", "a role's name is missing"),
    ("need 1 b, c", "a need names one role, with no comma or colon"),
    ("need 1 a", "the need for \"a\" is given twice"),
    ("need 2 A", "the need for \"a\" is given twice"),
    ("limit", "expected a number after \"limit\""),
    ("limit -1 b", "expected a whole number, 0 or more, but found \"-1\""),
    ("limit 1", "a role's name is missing"),
    ("limit 1 b, c", "a limit names one role, with no comma or colon"),
    ("limit 1 b: c", "a limit names one role, with no comma or colon"),
    ("limit 1 b # at most", "a comment has to be on a line of its own"),
  ] {
    file = "card 9 Forest: a\ncard 4 Forest\nneed 1 a\nshrink 0\n\n{line}\nhand 7"
    expect parse(file) fails Mistake { line: 6, message }
  }
}

test "a comment at the end of a line is refused, or changes at most a name" (seed: u64) {
  var rng = random.new(seed)
  var lines = drawn_files.random_lines(edit rng, drawn_files.random_game(edit rng))
  var intended = parse(lines.join("\n"))

  pieces = [" ", "#", ":", ",", "1", "note", "role a"]
  comment = List.filled_by(rng.below(6), _ => pieces[rng.below(pieces.size)]).join("")
  at = rng.below(lines.size)

  // Before a line's first colon, "#1" is a card's number and not a comment.
  if comment.starts_with("1") and not lines[at].has(':') { return }
  ending = ["#", " #"][rng.below(2)] + comment

  // With no colon, the rest of a card's line is its name.
  if is_card_line(lines[at]) and not lines[at].has(':') {
    edit card = intended.cards[lines[..at].count(line => is_card_line(line))]
    card.name = (card.name + ending).words().list().join(" ")
  }

  lines[at] += ending
  parsed = parse(lines.join("\n")) catch mistake {
    expect mistake.line == at + 1
    return
  }

  expect parsed == intended
}

test "a file that's incomplete or can't be dealt is refused" {
  for (text, message) in [
    ("", "there's no hand size, such as \"hand 7\""),
    ("hand 1\ncard 1 A", "there's no need, such as \"need 2 resource\""),
    ("hand 1\nlimit 1 a\ncard 1 A: a", "there's no need, such as \"need 2 resource\""),
    ("hand 2\nneed 1 a\ncard 1 A", "a hand of 2 can't be dealt from 1 card"),
    (
      "hand 5\nredraws 3\nshrink 2\nneed 1 a\ncard 9 A",
      "a hand of 5 is too small to shrink by 2 at every redraw",
    ),
    (
      "hand 5\nredraws 1000\nshrink 4294967296\nneed 1 a\ncard 9 A",
      "a hand of 5 is too small to shrink by 4294967296 at every redraw",
    ),
  ] {
    expect parse(text) fails Mistake { line: none, message }
  }

  expect parse([0xff]) fails Mistake { line: none, message: "the file isn't UTF-8 text" }
}

test "a damaged file is refused, or can still be dealt" (position: u16, new_byte: u8?) {
  var contents = copy sample.bytes
  index = Int(position) % contents.size
  if new_byte is some(byte) { contents[index] = byte } else { contents.truncate(index) }

  parsed = parse(contents) catch _ { return }
  expect parsed.rule.attempts().all(attempt => attempt.dealt <= deck.card_count(parsed.cards))
}

test "a file with several faults is refused for them in a fixed order" {
  var file = "limit 1 absent\nlimit 1 slow\nlimit 1 land\nredraws 3\nputback 4\n"
    + "card 4 Marsh: slow: land\ncard 4 Bog: slow, land\n# no hand\n# no need\nbad line\n"
  for (reason, fault, mended) in [
    ("expected card", "bad line", ""),
    ("there's no hand size", "# no hand", "hand 9"),
    ("there's no need", "# no need", "need 1 land"),
    ("can't be dealt", "hand 9", "hand 7"),
    ("too small to put back", "putback 4", "putback 1"),
    ("only one limited role", "Bog: slow, land", "Bog: slow"),
    ("after a colon", "Marsh: slow:", "Marsh:"),
    ("no card has the role", "limit 1 absent", ""),
  ] {
    message = parse(file).cards[0].name catch mistake { mistake.message }
    expect message.contains(reason)
    file = file.replace(fault, mended)
  }

  expect parse(file).limits.size == 2
}

// ## Redraws and putback

test "up to 1000 redraws are accepted, and more are refused on whichever line they are" {
  lines: List<Text> = ["hand 1", "need 1 a", "card 1 A"]
  for redraws in List.filled_by(1100, n => n) + List.filled_by(45, power => 1000 << power) {
    for at in 0..=lines.size {
      file = (lines[..at] + ["redraws {redraws}"] + lines[at..]).join("\n")
      if redraws <= 1000 {
        expect parse(file).rule.redraws == redraws
      } else {
        expect parse(file) fails Mistake {
          line: at + 1,
          message: "there can be at most 1000 redraws",
        }
      }
    }
  }
}

test "putback may keep no cards, but no fewer" {
  file = "need 1 a\ncard 9 A\nhand 6\nredraws 3\nputback"
  expect parse(file + " 2").rule == DealRule { hand: 6, redraws: 3, putback: 2 }
  expect parse(file + " 3") fails Mistake {
    line: none,
    message: "a hand of 6 is too small to put back 3 more at every redraw",
  }
}

test "putback is refused with a second one, or with shrink, in either order and even for 0" {
  both = "\"putback\" and \"shrink\" can't both be given"
  for (first, second, message) in [
    ("putback", "putback", "\"putback\" is given twice"),
    ("putback", "shrink", both),
    ("shrink", "putback", both),
  ] {
    file = "{first} {each(0, 1)}\nhand 1\nneed 1 a\ncard 1 A\n{second} {each(0, 1)}"
    expect parse(file) fails Mistake { line: 5, message }
  }
}

// ## Limits

test "four limits are accepted, and a fifth or a repeated one is refused" {
  file = "hand 7\nneed 2 land\nlimit 4 land\nlimit 1 a\nlimit 0 b\nlimit 1 c\n"
  cards = "card 24 Forest: land\ncard 36 Other: a, b, c\n"
  expect parse(file + cards).limits.map(limit => "{limit.count} {limit.role}")
    == ["4 land", "1 a", "0 b", "1 c"]
  expect parse(file + "limit 1 d\n" + cards) fails Mistake {
    line: 7,
    message: "there can be at most 4 limits",
  }

  expect parse(file + "limit 4 LAND\n" + cards) fails Mistake {
    line: 7,
    message: "the limit for \"land\" is given twice",
  }
}

test "any putback line is refused with a card that has two limited roles" (seed: u64) {
  var rng = random.new(seed)
  var lines: List<Text> = ["hand 1", "need 1 a", "limit 1 a", "limit 9 b", "card 5 Elf: a, A, c"]
  lines.append(["card 0 Bog: b", "putback {rng.below(2)}"])
  rng.shuffle(edit lines)
  expect parse(lines.join("\n")).limits.size == 2

  lines.insert(rng.below(8), "card {rng.below(2)} Slow MARSH: b, c, a")
  message = parse(lines.join("\n")).cards[0].name catch mistake { mistake.message }
  expect message.starts_with(
    "with putback, a card can have only one limited role, but \"Slow MARSH\""
  )
  expect parse(lines.filter(line => not line.starts_with("putback")).join("\n")).cards.size == 3
}

test "putback is refused with a repeated card that has two limited roles, even with 0 copies" {
  rules = "hand 7\nredraws 1\nputback 1\nneed 2 land\nlimit 4 land\nlimit 1 slow\n"
  (first, later) =
    each((": land, slow", ""), ("", ": land, slow"), (": land, slow", ": slow, land"))
  cards = "card 20 Forest: land\ncard {each(0, 4)} Slow Marsh{first}\n"
    + "card 36 Spells\ncard 0 slow marsh{later}"
  expect parse(rules + cards) fails Mistake {
    line: none,
    message: "with putback, a card can have only one limited role, "
      + "but \"Slow Marsh\" has \"land\" and \"slow\"",
  }
}

test "a name that hides a limited role is refused at the card's first line, after any bad line" {
  roles = each("", "land", "slow")
  file = "hand 1\nneed 1 land\ncard 0 Marsh: SLOW:\nlimit 1 slow\ncard 1 marsh: slow: {roles}\n"
  expect parse(file) fails Mistake { line: 3, .. }
  expect parse(file + "need 2 land") fails Mistake { line: 6, .. }
}

test "a hidden role is blamed on its card, whether or not its limit has another" {
  file = "hand 7\nneed 2 land\nlimit 1 slow\n"
    + "card 16 Forest: land\ncard 8 Marsh: slow: land\ncard 36 Other\n"
    + each("", "card 4 Bog: slow, land")
  expect parse(file) fails Mistake {
    line: 5,
    message: "the name \"Marsh: slow\" has the limited role \"slow\" after a colon, "
      + "so put commas between roles, or retype the name without its colon",
  }
}

test "a misspelled limit is refused" {
  file = "hand 7\nneed 2 land\nlimit 4 lands\ncard 24 Forest: land\ncard 36 Other\n"
  expect parse(file) fails Mistake { line: 3, message: "no card has the role \"lands\"" }
}

test "a limit is refused at its line unless some card has its role, in any order" (seed: u64) {
  var rng = random.new(seed)
  var lines: List<Text> = ["hand 1", "need 1 b", "limit 1 a", "card 5 Elf: a", "card 1 B"]
  limit = "limit {rng.below(3)} B"
  lines.push(limit)
  rng.shuffle(edit lines)
  at = lines.find(limit) else panic("it's there")
  expect parse(lines.join("\n")) fails Mistake {
    line: at + 1,
    message: "no card has the role \"b\"",
  }

  expect parse(lines.join("\n") + "\ncard") fails Mistake { line: 7, .. }

  lines.insert(rng.below(7), "card {rng.below(2)} {["Rat", "B"][rng.below(2)]}: b")
  expect parse(lines.join("\n")).limits.size == 2
}
