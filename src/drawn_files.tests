// Drawn deck files, and a model of what the command should print for them.
import random
import ./deck { Attempt, Card, DealRule, Deck, Limit }
import ./model

// ## Games

// Returns a deck of up to 10 cards, with a rule of up to three redraws. Odds of 0 or 1 would hide
// most mistakes, so a deck whose first hand has them is usually drawn again.
pub fn random_game(edit rng: random.Rng) -> Deck {
  loop {
    game = any_game(edit rng)
    hands = model.count_by_dealing(game.cards, [], game.rule.hand)
    first = Attempt { dealt: game.rule.hand, kept: game.rule.hand }
    playable = model.count_by_keeping(game.cards, game.needs, game.limits, first)
    if 0 < playable < hands or rng.below(12) == 0 { return game }
  }
}

fn any_game(edit rng: random.Rng) -> Deck {
  var (cards, needs) = model.random_deck(edit rng)
  limits: List<Limit> = if rng.below(4) == 0 {
    []
  } else {
    model.random_limits(edit rng, edit cards)
  }

  hand = 9 - min(rng.below(9), rng.below(9))
  redraws = rng.below(4)
  fewer = rng.below(min(hand / max(redraws, 1), 3) + 1)
  var rule = DealRule { hand, redraws, shrink: fewer }
  if fewer > 0 and rng.below(2) == 0 {
    rule = DealRule { hand, redraws, putback: fewer }
    model.keep_one_limit_each(edit rng, edit cards, limits)
  }

  // A role may have no need.
  kept = needs[min(rng.below(2), needs.size - 1)..]
  Deck { cards, needs: kept, limits, rule }
}

// ## Good files

// Returns the lines of a file for this deck. Each call draws a new order for the lines and for each
// card's roles, and a new spelling for every word.
pub fn random_lines(edit rng: random.Rng, game: Deck) -> List<Text> {
  rule = game.rule
  var lines: List<Text> = ["", "# need 1 more: card", "hand {rule.hand}"]
  if rule.redraws > 0 or rng.below(2) == 0 { lines.push("redraws {rule.redraws}") }
  if rule.putback > 0 {
    lines.push("putback {rule.putback}")
  } else if rule.shrink > 0 or rng.below(2) == 0 {
    lines.push("shrink {rule.shrink}")
  }

  for need in game.needs { lines.push("need {need.count} {role_name(need.role)}") }
  for card in game.cards { lines.push(card_line(edit rng, card, game.limits)) }
  for limit in game.limits {
    lines.push("limit {limit.count} {role_name(limit.role)}")

    // A limit's role has to be on some card's line.
    if not game.cards.any(card => card.roles.has(limit.role)) {
      lines.push("card 0 Spare {limit.role}: {role_name(limit.role)}")
    }
  }

  rng.shuffle(edit lines)
  for edit line in lines { line = respelled(edit rng, line) }
  lines
}

const lookalike_roles: List<Text> = ["a", "b"]

fn card_line(edit rng: random.Rng, card: Card, limits: [Limit]) -> Text {
  var roles = copy card.roles
  if rng.below(4) == 0 { roles.extend(card.roles.first_items(1)) }

  rng.shuffle(edit roles)

  start = "card {card.copies} {card.name}"
  if roles.is_empty() and rng.below(2) == 0 { return start }

  // A name may look as if it had roles, unless they're limited.
  lookalikes = lookalike_roles.filter(role => not limits.any(limit => limit.role == role))
  subtitle = if rng.below(3) == 0 { ": {role_list(lookalikes)}" } else { "" }
  "{start}{subtitle}: {role_list(roles)}"
}

// A game's role is one word. Its name in a file has two, so that the spacing between them can vary.
fn role_name(role: Str) -> Text { "role {role}" }

fn role_list(roles: [Text]) -> Text { roles.map(role => role_name(role)).join(", ") }

fn respelled(edit rng: random.Rng, line: Str) -> Text {
  var spelled = ""
  for word in line.words() {
    spelled += [" ", " ", "  ", "\t"][rng.below(4)]
    spelled += if rng.below(3) == 0 { word.upper_ascii() } else { "{word}" }
  }

  spelled
}

pub fn is_card_line(line: Str) -> Bool { line.trim().lower_ascii().starts_with("card") }

// Returns the lines of a file for this deck, in which a card may have several lines.
pub fn lines_with_split_cards(edit rng: random.Rng, game: Deck) -> List<Text> {
  var lines = random_lines(edit rng, Deck { ..game, cards: [] })
  for card in game.cards { lines.append(split_card_lines(edit rng, card)) }
  rng.shuffle(edit lines)
  lines
}

// Returns one to three lines that share out this card's copies. One or two of them have all its
// roles, and the rest have none.
fn split_card_lines(edit rng: random.Rng, card: Card) -> List<Text> {
  var parts = List.filled(1 + rng.below(3), Card { ..card, copies: 0, roles: [] })
  for _ in 0..card.copies { parts[rng.below(parts.size)].copies += 1 }
  for _ in 0..2 { parts[rng.below(parts.size)].roles = card.roles }
  for edit part in parts { rng.shuffle(edit part.roles) }
  parts.map(part => respelled(edit rng, "card {part.copies} {part.name}: {role_list(part.roles)}"))
}

// Moves none, some or all of one card line's copies to a new last line, which may repeat its roles.
pub fn move_copies_to_end(edit rng: random.Rng, edit lines: List<Text>) {
  var at = rng.below(lines.size)
  while not is_card_line(lines[at]) { at = rng.below(lines.size) }

  words: List<Text> = lines[at].words().map(word => "{word}")
  copies = words[1].to_int() else panic("a card's line has a number")
  description = words[2..].join(" ")
  (name, _) = description.cut_last(':')
  without_roles = if name.has(':') { "{name}:" } else { "{name}" }

  moved = rng.below(copies + 1)
  again = if rng.below(2) == 0 { without_roles } else { description }
  lines[at] = "card {copies - moved} {description}"
  lines.push(respelled(edit rng, "card {moved} {again}"))
}

// ## Files with slips

// Repeats a need, a limit or a setting anywhere, and returns the number of the later line.
pub fn repeat_a_rule(edit rng: random.Rng, edit lines: List<Text>) -> Int {
  rules = lines.filter(
    line => line.words().first() is some(word) and word != "#" and not is_card_line(line)
  )
  repeated = rules[rng.below(rules.size)]
  lines.insert(rng.below(lines.size + 1), repeated)
  1 + (lines.find_last_where(line => line == repeated) else panic("it's there"))
}

// Returns the roles on each of a card's two to four lines. A line usually has the same ones as the
// others, but may have none, or one more or fewer.
pub fn roles_by_line(edit rng: random.Rng, roles: [Text]) -> List<List<Text>> {
  usual = roles.filter(_ => rng.below(2) == 0)
  List.filled_by(2 + rng.below(3), _ => {
    slip = roles[rng.below(roles.size)]
    match rng.below(4) {
      0 => []
      1 => roles.filter(role => usual.has(role) != (role == slip))
      else => usual
    }
  })
}

// Returns a line for 0 to 2 Elves that has just these roles, in any order, and perhaps twice each.
pub fn elf_line(edit rng: random.Rng, roles: [Text]) -> Text {
  var given = roles.flat_map(role => List.filled(1 + rng.below(2), role))
  rng.shuffle(edit given)
  colon = if given.is_empty() and rng.below(2) == 0 { "" } else { ":" }
  "card {rng.below(3)} Elf{colon}" + respelled(edit rng, given.join(", "))
}

// Returns the lines of a file whose cards may have slips, and the deck that it has to be read as.
pub fn file_with_slips(edit rng: random.Rng) -> (List<Text>, Deck) {
  var game = random_game(edit rng)
  rng.shuffle(edit game.cards)
  slips = game.cards.map(card => card_with_slips(edit rng, card))
  game.cards = slips.map(((_, as_read)) => as_read)

  // A file is refused if a name has a limited role after its colon, so such a limit is left out.
  subtitles = game.cards.map(card => "{card.name.cut(':').1 else ""}")
  game.limits.retain(limit => not subtitles.any(text => text.contains(role_name(limit.role))))

  // The cards' lines keep their order, among the others.
  var lines = random_lines(edit rng, Deck { ..game, cards: [] }), at = 0
  for (line, _) in slips {
    at = min(at + rng.below(3), lines.size)
    lines.insert(at, line)
    at += 1
  }

  (lines, game)
}

const name_words: List<Text> = [
  "Elf",
  "OF",
  "the",
  "Éowyn",
  "E\u{301}lan",
  "森",
  "a\u{1b}[2J",
  "\u{9b}",
]

// Returns a card's line, which may have a slip in it, and the card that it has to be read as.
fn card_with_slips(edit rng: random.Rng, meant: Card) -> (Text, Card) {
  words = List.filled_by(rng.below(3), _ => name_words[rng.below(name_words.size)])
  name = (words + [meant.name]).join(" ")
  roles = role_list(meant.roles)
  (description, card) = match rng.below(9) {
    0 => ("{name} {roles}", Card { ..meant, name: "{name} {roles}".trim(), roles: [] })
    1 => ("{name}\u{ff1a}{roles}", Card { ..meant, name: "{name}\u{ff1a}{roles}", roles: [] })
    2 => ("{name}: {roles}, cost:1", Card { ..meant, name: "{name}: {roles}, cost", roles: ["1"] })
    3 => ("{name} : {roles}", Card { ..meant, name })
    else => ("{name}: {roles}", Card { ..meant, name })
  }

  (with_noise(edit rng, "card {card.copies} {description} "), card)
}

// Draws a run of white space for each space, and adds invisible characters.
fn with_noise(edit rng: random.Rng, line: Str) -> Text {
  var noisy = ""
  for char in line.chars {
    noisy += if char == ' ' { [" ", "  ", "\t", "\u{a0} "][rng.below(4)] } else { "{char}" }
    if rng.below(8) == 0 { noisy += ["\u{200b}", "\u{202e}", "\u{fe0f}"][rng.below(3)] }
  }

  noisy
}

// A file that has 5 Bogs with the role `limited`, and some Marshes that are meant to have it too.
pub data MarshFile {
  text: Text,
  limited: Text,
  copies: Size,
  description: Text,  // the Marshes' name and roles
  line_number: Int,
}

// Any of the commas between the Marshes' roles may be typed as a colon.
pub fn file_with_colons_for_commas(edit rng: random.Rng) -> MarshFile {
  var roles: List<Text> = ["Slow", "slow water", "Élan", "land", "1"]
  rng.shuffle(edit roles)
  limited = roles[rng.below(roles.size)]

  var description: Text = ["Marsh: ", "Slow: ", "Marsh, slow: ", "Marsh: Deep: "][rng.below(4)]
  description += roles[0]
  for role in roles[1..] {
    description += [", ", ",", " , ", ":", " : "][rng.below(5)] + role
  }

  copies = rng.below(3)
  marsh = "card {copies} {description}"
  var lines: List<Text> = ["hand 1", "need 1 a", "limit 1 {limited}", "card 5 Bog: {limited}"]
  lines.push(marsh)
  rng.shuffle(edit lines)
  at = lines.find(marsh) else panic("it's there")
  MarshFile { text: lines.join("\n"), limited, copies, description, line_number: at + 1 }
}

// ## A model of the report

// Returns the report down to its limits, with the blank line below them. A drawn game's counts and
// roles are one character each, so the columns need no padding.
pub fn expected_rules(game: Deck) -> Text {
  var text = "Deck: {cards_text(game.cards.sum(card => card.copies))}\n\nA playable hand needs\n"
  for need in game.needs {
    text += "  {need.count} {need.role}  {cards_with_role(game, need.role)} can fill this\n"
  }

  var spare = game.cards.flat_map(card => card.roles).sorted()
  spare.dedup()
  spare.retain(role => game.needs.all(need => need.role != role))
  spare.retain(role => game.limits.all(limit => limit.role != role))
  if not spare.is_empty() { text += "Roles that nothing needs: {spare.join(", ")}\n" }

  if not game.limits.is_empty() { text += "\nA playable hand has at most\n" }
  for limit in game.limits {
    text += "  {limit.count} {limit.role}  {cards_with_role(game, limit.role)} in the deck\n"
  }

  text + "\n"
}

fn cards_with_role(game: Deck, role: Str) -> Text {
  cards_text(game.cards.sum(card => if card.roles.has(role) { card.copies } else { 0 }))
}

fn cards_text(count: Int) -> Text {
  if count == 1 { "1 card" } else { "{count} cards" }
}

// Returns the report's list of the cards that fill no need, with the blank line below it.
pub fn expected_list(game: Deck) -> Text {
  named = game.needs.map(need => need.role)
  var list = ""
  for card in game.cards {
    if card.copies == 0 or card.roles.any(role => named.has(role)) { continue }
    shown = card.name.replace("\u{1b}", "\u{fffd}").replace("\u{9b}", "\u{fffd}")
    list += "  {card.copies} {shown.words().list().join(" ")}\n"
  }

  if list.is_empty() { "" } else { "Cards that fill no need\n{list}\n" }
}

// With at most 10 cards and four attempts, both numbers fit an Int.
data Fraction { top: Int, bottom: Int }

// Returns the report from its first attempt on. The overall chance is the sum of the ways to
// succeed, where the program takes the opposite of failing every time.
pub fn expected_odds(game: Deck) -> Text {
  var report = "", size: Int = game.rule.hand, kept: Int = game.rule.hand
  var deals = 1, bad_deals = 1, good_deals = 0
  for attempt in 1..=game.rule.redraws + 1 {
    hands = model.count_by_dealing(game.cards, [], size)
    deal = Attempt { dealt: Size(size), kept: Size(kept) }
    playable = model.count_by_keeping(game.cards, game.needs, game.limits, deal)
    deals *= hands
    good_deals = good_deals * hands + bad_deals * playable

    report += "Attempt {attempt}: {cards_text(size)}"
    report += if kept < size { ", keep {kept}\n" } else { "\n" }
    report += odds_line("This hand is playable       ", Fraction { top: playable, bottom: hands })
    if attempt > 1 {
      first = Fraction { top: bad_deals * playable, bottom: deals }
      report += odds_line("It's the first playable one ", first)
    }

    report += "\n"
    bad_deals *= hands - playable
    size -= game.rule.shrink
    kept -= game.rule.shrink + game.rule.putback
  }

  report += "Overall\n"
  report += odds_line("Some hand is playable       ", Fraction { top: good_deals, bottom: deals })
  report + odds_line("No hand is playable         ", Fraction { top: bad_deals, bottom: deals })
}

fn odds_line(label: Str, chance: Fraction) -> Text {
  divisor = chance.bottom.gcd(chance.top)
  "  {label}{percent(chance).pad_start(8)}  {chance.top / divisor}/{chance.bottom / divisor}\n"
}

fn percent(chance: Fraction) -> Text {
  hundredths = (20_000 * chance.top + chance.bottom) / (2 * chance.bottom)
  if hundredths == 0 and chance.top > 0 { return "<0.01%" }
  if hundredths == 10_000 and chance.top < chance.bottom { return ">99.99%" }
  digits = hundredths.zero_pad(3)
  "{digits[..digits.size - 2]}.{digits[digits.size - 2..]}%"
}
