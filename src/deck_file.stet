// Reads a deck file. README.md describes the format.
import unicode
import ./deck { Card, DealRule, Deck, Limit, Need, max_limits }
import ./hands { are_apart }

// The exact fractions grow with each redraw. With 60 cards, 9,999 would take minutes to print.
const max_redraws = 1000

// Why a file was refused. `line` is none if no one line is at fault.
pub data Mistake { line: Int?, message: Text }

pub fn Mistake.description(self) -> Text {
  if @line is some(number) { "line {number}: {@message}" } else { @message }
}

// The lines that give one number of the deal rule.
type Setting = hand | redraws | shrink | putback

// `line` is the number of the card's first line.
data ListedCard { card: Card, line: Int }
data ListedLimit { limit: Limit, line: Int }

// What the lines so far have said. Cards are keyed by name, and needs and limits by role.
type Draft {
  settings: Map<Setting, Size> = Map(),
  cards: Map<Text, ListedCard> = Map(),
  needs: Map<Text, Need> = Map(),
  limits: Map<Text, ListedLimit> = Map(),
  card_count: Size = 0,
}
  claim @limits.size <= max_limits
  claim @card_count == @cards.values().sum(listed => listed.card.copies)
  claim if @settings.get(:redraws) is some(redraws) { redraws <= max_redraws }

type BadLine { message: Text }

spec fn can_be_dealt(deck: Deck) -> Bool { deck.rule.hand <= deck.cards.sum(card => card.copies) }

spec fn are_on_cards(limits: [Limit], cards: [Card]) -> Bool {
  every limit in limits {
    any card in cards { card.roles.has(limit.role) }
  }
}

pub fn parse(contents: [u8]) -> Deck {
  claim if succeeds { can_be_dealt(result) }
  claim if succeeds { result.rule.redraws <= 1000 }
  claim if succeeds { result.limits.size <= 4 }
  claim if succeeds {
    result.rule.putback == 0 or are_apart(result.cards, result.limits)
  }

  // A limit that applied to no card would raise the odds.
  claim if succeeds { are_on_cards(result.limits, result.cards) }

  text = contents.utf8() else fail Mistake { line: none, message: "the file isn't UTF-8 text" }
  plain = unicode.split_where(text, is_invisible).join("").replace("\r\n", "\n")
  var draft = Draft {}
  for index, line in unicode.split_where(plain, ends_line) {
    line_number = index + 1
    draft.add_line(line, line_number) catch e {
      fail Mistake { line: line_number, message: e.message }
    }
  }

  draft.finish()
}

// One of these would keep apart two names that look the same. They include the byte-order mark, but
// not the tags that tell one flag emoji from another.
fn is_invisible(char: Char) -> Bool {
  unicode.is_default_ignorable(char) and char is not '\u{e0020}'..='\u{e007f}'
}

// These are all of Unicode's line breaks. One that was taken for a space would hide the next line.
fn ends_line(char: Char) -> Bool {
  char is '\n' | '\u{b}' | '\u{c}' | '\r' | '\u{85}' | '\u{2028}' | '\u{2029}'
}

fn Draft.add_line(edit self, line: Str, line_number: Int) {
  words = unicode.words(line).list()
  keyword = words.first() else return
  if keyword.starts_with("#") { return }

  rest = if words.size > 2 { words[2..].join(" ") } else { "" }
  match keyword.lower_ascii() {
    "card" => @add_card(number_after_keyword(words), rest, line_number)
    "need" => @add_need(number_after_keyword(words), rest)
    "limit" => @add_limit(number_after_keyword(words), rest, line_number)
    else => {
      setting = Setting.from_name(keyword.lower_ascii()) else fail BadLine {
        message: "expected card, need, limit, hand, redraws, shrink or putback, but found \"{keyword}\"",
      }

      @add_setting(setting, number_after_keyword(words), rest)
    }
  }
}

fn number_after_keyword(words: [Str]) -> Size {
  digits = words.get(1) else fail BadLine { message: "expected a number after \"{words[0]}\"" }
  if not digits.bytes.all(byte => byte.is_digit()) {
    fail BadLine { message: "expected a whole number, 0 or more, but found \"{digits}\"" }
  }

  if digits.parse_digits(10) is some(number) and Size.of(number) is some(size) { return size }
  fail BadLine { message: "{digits} is too large" }
}

fn Draft.add_setting(edit self, setting: Setting, number: Size, rest: Str) {
  if not rest.is_empty() {
    fail BadLine { message: "unexpected \"{rest}\" after the number" }
  }

  if @settings.has(setting) {
    fail BadLine { message: "\"{setting.name}\" is given twice" }
  }

  if (setting is :shrink and @settings.has(:putback))
      or (setting is :putback and @settings.has(:shrink)) {
    fail BadLine { message: "\"putback\" and \"shrink\" can't both be given" }
  }

  if setting is :hand and number == 0 { fail BadLine { message: "a hand has at least 1 card" } }
  if setting is :redraws and number > max_redraws {
    fail BadLine { message: "there can be at most {max_redraws} redraws" }
  }

  // The odds are kept in lists, with an item for each hand size.
  if number >= Size.max_items() { fail BadLine { message: "{number} is too large" } }
  @settings[setting] = number
}

fn Draft.add_card(edit self, copies: Size, description: Str, line_number: Int) {
  // The roles follow the last colon, since a card's name may have colons of its own.
  (name, role_list) = description.cut_last(':')
  if name.is_blank() {
    fail BadLine { message: "expected the card's name after the number" }
  }

  // The colon in a comment such as "# note: rare" would be taken for the start of the roles.
  if role_list is not none and could_have_comment(name) {
    fail BadLine { message: "a comment has to be on a line of its own" }
  }

  var roles = List<Text>()
  if role_list is some(list) and not list.is_blank() {
    for role in list.split(',') { roles.push_unique(parse_role(role)) }
  }

  @add_copies(unicode.name_key(name), Card { name: name.trim(), copies, roles }, line_number)
}

spec fn have_same_roles(a: Card, b: Card) -> Bool {
  every role: Text { a.roles.has(role) == b.roles.has(role) }
}

// A line with no roles agrees with any other.
spec fn disagree(a: Card, b: Card) -> Bool {
  not a.roles.is_empty() and not b.roles.is_empty() and not have_same_roles(a, b)
}

// `added` is what one line says of the card with this key.
fn Draft.add_copies(edit self, key: Str, take added: Card, line_number: Int) {
  // The copies add up. The card keeps its first line, spelling and roles, and no other changes.
  claim if succeeds {
    @cards.get(key)
      == if (old @cards).get(key) is some(first) {
        ListedCard {
          card: Card {
            name: first.card.name,
            copies: Size(first.card.copies + old added.copies),
            roles: if first.card.roles.is_empty() { old added.roles } else { first.card.roles },
          },
          line: first.line,
        }
      } else {
        ListedCard { card: old added, line: line_number }
      }
  }

  // No copy gains a role that its line leaves out, or loses one that it gives, if it gives any.
  claim if succeeds and not (old added).roles.is_empty() {
    @cards.get(key) is some(listed) and have_same_roles(listed.card, old added)
  }

  claim every other: Text { other == key or @cards.get(other) == (old @cards).get(other) }

  // A card is refused for being repeated only if two of its lines give different roles.
  claim fails
    == (Size.of(old @card_count + old added.copies) is none
      or ((old @cards).get(key) is some(first) and disagree(first.card, old added)))

  card_count = Size.of(@card_count + added.copies)
    else fail BadLine { message: "the deck is too large" }

  if edit @cards.get(key) is some(listed) {
    edit card = listed.card
    if card.roles.is_empty() {
      card.roles = added.roles
    } else if not added.roles.is_empty() and Set.of(added.roles) != Set.of(card.roles) {
      fail BadLine {
        message: "\"{card.name}\" has different roles on an earlier line, "
          + "so give these copies a name of their own",
      }
    }

    card.copies += added.copies
  } else {
    @cards[key] = ListedCard { card: added, line: line_number }
  }

  @card_count = card_count
}

// A # can number a card, as in "Android #17". After a colon, it could as well follow the roles.
fn could_have_comment(name: Str) -> Bool {
  (title, subtitle) = name.cut(':')
  if subtitle is some(rest) and rest.has('#') { return true }
  title.split('#').list()[1..].any(after => after.get(0) is not some('0'..='9'))
}

fn Draft.add_need(edit self, count: Size, name: Str) {
  role = parse_only_role("need", name)
  if @needs.has(role) {
    fail BadLine { message: "the need for \"{role}\" is given twice" }
  }

  @needs[role] = Need { role, count }
}

fn Draft.add_limit(edit self, count: Size, name: Str, line_number: Int) {
  role = parse_only_role("limit", name)
  if @limits.has(role) {
    fail BadLine { message: "the limit for \"{role}\" is given twice" }
  }

  if @limits.size == max_limits {
    fail BadLine { message: "there can be at most {max_limits} limits" }
  }

  @limits[role] = ListedLimit { limit: Limit { role, count }, line: line_number }
}

// A comment that was taken for part of the name would quietly change the odds, so it's refused.
fn parse_role(name: Str) -> Text {
  if name.is_blank() { fail BadLine { message: "a role's name is missing" } }
  if name.has('#') {
    fail BadLine { message: "a comment has to be on a line of its own" }
  }

  unicode.name_key(name)
}

// So would a second role, on a line that takes only one.
fn parse_only_role(keyword: Str, name: Str) -> Text {
  role = parse_role(name)
  if name.has(',') or name.has(':') {
    fail BadLine { message: "a {keyword} names one role, with no comma or colon" }
  }

  role
}

fn Draft.finish(self) -> Deck {
  hand = @settings.get(:hand) else fail whole_file("there's no hand size, such as \"hand 7\"")
  if @needs.is_empty() {
    fail whole_file("there's no need, such as \"need 2 resource\"")
  }

  rule = @deal_rule(hand)
  @check_limits()
  Deck { cards: @deck_cards(), needs: @needs.values(), limits: @deck_limits(), rule }
}

fn Draft.deck_cards(self) -> List<Card> { @cards.map((_, listed) => listed.card) }

fn Draft.deck_limits(self) -> List<Limit> { @limits.map((_, listed) => listed.limit) }

fn Draft.deal_rule(self, hand: Size) -> DealRule {
  if hand > @card_count {
    fail whole_file("a hand of {hand} can't be dealt from {@card_count.with_noun("card", "cards")}")
  }

  redraws = @settings.get(:redraws) else 0
  shrink = @settings.get(:shrink) else 0
  putback = @settings.get(:putback) else 0

  // A file has only one of `shrink` and `putback`.
  if i128(redraws) * (shrink + putback) > hand {
    loss = if shrink > 0 { "shrink by {shrink}" } else { "put back {putback} more" }
    fail whole_file("a hand of {hand} is too small to {loss} at every redraw")
  }

  DealRule { hand, redraws, shrink, putback }
}

// The order is a rule, since a file is refused for its first fault. A clash with `putback` comes
// first. A name that hides a role may leave that role's limit with no card, so the names come next,
// and the slip is blamed on the card that has it.
fn Draft.check_limits(self) {
  if @settings.has(:putback) { @check_limits_are_apart() }
  @check_names_hide_no_limit()
  @check_limits_are_on_cards()
}

// The count can choose which cards go back only if each counts toward one limit at most.
fn Draft.check_limits_are_apart(self) {
  claim succeeds == are_apart(@deck_cards(), @deck_limits())

  limits = @deck_limits()
  for _, listed in @cards {
    own = limits.filter(limit => listed.card.counts_toward(limit))
    if own.size > 1 {
      fail whole_file(
        "with putback, a card can have only one limited role, "
          + "but \"{listed.card.name}\" has \"{own[0].role}\" and \"{own[1].role}\""
      )
    }
  }
}

// A colon that's typed for a comma makes the roles before it part of the card's name.
fn Draft.check_names_hide_no_limit(self) {
  for _, listed in @cards {
    name = listed.card.name
    (_, some(subtitle)) = name.cut(':') else continue
    for piece in subtitle.split_in(ascii_set(":,")) {
      role = unicode.name_key(piece)
      if @limits.has(role) {
        fail Mistake {
          line: listed.line,
          message: "the name \"{name}\" has the limited role \"{role}\" after a colon, "
            + "so put commas between roles, or retype the name without its colon",
        }
      }
    }
  }
}

// A card with 0 copies is enough, so that a deck can be tried without it.
fn Draft.check_limits_are_on_cards(self) {
  claim succeeds == are_on_cards(@deck_limits(), @deck_cards())

  for _, ListedLimit { limit, line } in @limits {
    if not @cards.any((_, listed) => listed.card.counts_toward(limit)) {
      fail Mistake { line, message: "no card has the role \"{limit.role}\"" }
    }
  }
}

fn whole_file(message: Str) -> Mistake { Mistake { line: none, message } }
