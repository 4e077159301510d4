// Writes the odds for a person to read.
import printf
import unicode
import ./chance { Chance }
import ./deck { Attempt, Card, Deck, card_count }
import ./odds { Odds }

pub fn write(deck: Deck, odds: Odds) -> Text {
  proved require odds.are_for(deck)

  var sections: List<Text> = [deck_summary(deck)]
  if not deck.limits.is_empty() { sections.push(limits_summary(deck)) }
  unneeded = deck.cards_that_fill_no_need()
  if not unneeded.is_empty() {
    sections.push("Cards that fill no need\n" + card_lines(unneeded))
  }

  for at, attempt in deck.rule.attempts() {
    var section = "Attempt {at + 1}: {attempt_text(attempt)}\n"
    section += chance_line("This hand is playable", odds.playable[at])
    if at > 0 {
      section += chance_line("It's the first playable one", odds.first_playable[at])
    }

    sections.push(section)
  }

  sections.push(
    "Overall\n"
      + chance_line("Some hand is playable", odds.overall)
      + chance_line("No hand is playable", odds.overall.opposite())
  )
  sections.join("\n")
}

// Says how the file was understood, so that a misspelled role stands out.
fn deck_summary(deck: Deck) -> Text {
  rows: List<List<Text>> = deck.needs.map(need => {
    supply = card_count(deck.cards.filter(card => card.can_fill(need)))
    ["  {need.count} {need.role}", "{cards_text(supply)} can fill this"]
  })

  var summary = "Deck: {cards_text(card_count(deck.cards))}\n\nA playable hand needs\n"
  summary += unicode.format_table(rows, [])
  unneeded = unneeded_roles(deck)
  if not unneeded.is_empty() {
    summary += "Roles that nothing needs: {printf.replace_control_chars(unneeded.join(", "))}\n"
  }

  summary
}

fn limits_summary(deck: Deck) -> Text {
  rows: List<List<Text>> = deck.limits.map(limit => {
    supply = card_count(deck.cards.filter(card => card.counts_toward(limit)))
    ["  {limit.count} {limit.role}", "{cards_text(supply)} in the deck"]
  })

  "A playable hand has at most\n" + unicode.format_table(rows, [])
}

fn unneeded_roles(deck: Deck) -> List<Text> {
  roles = Set.of(deck.cards.flat_map(card => card.roles))
  named = deck.needs.map(need => need.role) + deck.limits.map(limit => limit.role)
  roles.difference(Set.of(named)).keys().sorted()
}

fn card_lines(cards: [Card]) -> Text {
  cards.map(card => "  {card.copies} {printf.replace_control_chars(card.name)}\n").join("")
}

fn attempt_text(attempt: Attempt) -> Text {
  dealt = cards_text(attempt.dealt)
  if attempt.kept < attempt.dealt { "{dealt}, keep {attempt.kept}" } else { dealt }
}

fn chance_line(label: Str, chance: Chance) -> Text {
  "  {label.pad_end(28)}{chance.percent_text().pad_start(8)}  {chance.fraction_text()}\n"
}

fn cards_text(count: Int) -> Text { count.with_noun("card", "cards") }
