// Writes the odds for a person to read.
import printf
import unicode
import ./chance { Chance }
import ./deck { Attempt, Card, Deck, card_count }
import ./odds { Odds }

pub fn write(deck: Deck, odds: Odds) -> Text {
  proved require odds.are_for(deck)

  // The first sections say how the file was understood, so that a slip in it stands out.
  var sections: List<Text> = ["Deck: {cards_text(card_count(deck.cards))}\n"]
  sections.push(needs_section(deck) + spare_roles_line(deck))
  if not deck.limits.is_empty() { sections.push(limits_section(deck)) }
  idle_cards = deck.cards_that_fill_no_need()
  if not idle_cards.is_empty() { sections.push(idle_cards_section(idle_cards)) }

  for at, attempt in deck.rule.attempts() { sections.push(attempt_section(at, attempt, odds)) }
  sections.push(overall_section(odds.overall))
  sections.join("\n")
}

// What a need or a limit says of a role.
data RoleRow { count: Size, role: Text }

// Each row ends with the number of cards that have its role, and then `remark`.
fn role_table(rows: [RoleRow], cards: [Card], remark: Str) -> Text {
  cells: List<List<Text>> = rows.map(row => {
    supply = card_count(cards.filter(card => card.roles.has(row.role)))
    ["  {row.count} {row.role}", "{cards_text(supply)} {remark}"]
  })

  unicode.format_table(cells, [])
}

fn needs_section(deck: Deck) -> Text {
  rows = deck.needs.map(need => RoleRow { count: need.count, role: need.role })
  "A playable hand needs\n" + role_table(rows, deck.cards, "can fill this")
}

fn limits_section(deck: Deck) -> Text {
  rows = deck.limits.map(limit => RoleRow { count: limit.count, role: limit.role })
  "A playable hand has at most\n" + role_table(rows, deck.cards, "in the deck")
}

// Lists the roles that are neither needed nor limited. It's empty if there are none.
fn spare_roles_line(deck: Deck) -> Text {
  roles = Set.of(deck.cards.flat_map(card => card.roles))
  named = deck.needs.map(need => need.role) + deck.limits.map(limit => limit.role)
  spare = roles.difference(Set.of(named)).keys().sorted()
  if spare.is_empty() { return "" }
  "Roles that nothing needs: {printf.replace_control_chars(spare.join(", "))}\n"
}

fn idle_cards_section(cards: [Card]) -> Text {
  lines = cards.map(card => "  {card.copies} {printf.replace_control_chars(card.name)}\n")
  "Cards that fill no need\n" + lines.join("")
}

fn attempt_section(at: Int, attempt: Attempt, odds: Odds) -> Text {
  var section = "Attempt {at + 1}: {attempt_text(attempt)}\n"
  section += chance_line("This hand is playable", odds.playable[at])
  if at > 0 {
    section += chance_line("It's the first playable one", odds.first_playable[at])
  }

  section
}

fn overall_section(overall: Chance) -> Text {
  "Overall\n"
    + chance_line("Some hand is playable", overall)
    + chance_line("No hand is playable", overall.opposite())
}

fn attempt_text(attempt: Attempt) -> Text {
  dealt = cards_text(attempt.dealt)
  if attempt.kept < attempt.dealt { "{dealt}, keep {attempt.kept}" } else { dealt }
}

fn chance_line(label: Str, chance: Chance) -> Text {
  "  {label.pad_end(28)}{chance.percent_text().pad_start(8)}  {chance.fraction_text()}\n"
}

fn cards_text(count: Int) -> Text { count.with_noun("card", "cards") }
