// What a deck file describes: the cards, what a playable hand needs, and how hands are dealt.

// One kind of card. Each copy can fill any one of the roles.
pub data Card { name: Text, copies: Size, roles: List<Text> }

// A playable hand gives `count` of its cards to this role, and to no other need.
pub data Need { role: Text, count: Size }

pub fn Card.can_fill(self, need: Need) -> Bool { @roles.has(need.role) }

// A playable hand keeps at most `count` cards that have this role, whichever needs they fill.
pub data Limit { role: Text, count: Size }

pub const max_limits = 4

pub fn Card.counts_toward(self, limit: Limit) -> Bool { @roles.has(limit.role) }

// The player is dealt some cards, keeps exactly `kept` of them, and puts the others back.
pub data Attempt { dealt: Size, kept: Size } where kept <= dealt

// The first hand has `hand` cards. A bad hand may be replaced `redraws` times, and each new hand
// has `shrink` fewer cards than the one before it, or puts `putback` more of them back.
pub data DealRule { hand: Size, redraws: Size = 0, shrink: Size = 0, putback: Size = 0 }
  where i128(redraws) * (shrink + putback) <= hand

// Returns the attempts, in order.
pub fn DealRule.attempts(self) -> List<Attempt> {
  claim result.size == @redraws + 1
  claim every at, attempt in result {
    attempt.dealt == @hand - at * @shrink and attempt.kept == attempt.dealt - at * @putback
  }

  List.filled_by(@redraws + 1, at => {
    dealt = Size(@hand - at * @shrink)
    Attempt { dealt, kept: Size(dealt - at * @putback) }
  })
}

pub data Deck { cards: List<Card>, needs: List<Need>, limits: List<Limit> = [], rule: DealRule }

// Leaves out a card with no copies, which isn't in the deck.
pub fn Deck.cards_that_fill_no_need(self) -> List<Card> {
  // Each card in the deck either can fill a need or is listed, and never both.
  claim every card in @cards {
    card.copies == 0 or result.has(card) != any need in @needs { card.roles.has(need.role) }
  }

  // Nothing else is listed, and the cards keep their order.
  claim result
    == @cards.filter(card => card.copies > 0 and not @needs.any(need => card.can_fill(need)))

  needed = Set.of(@needs.map(need => need.role))
  @cards.filter(card => card.copies > 0 and not card.roles.any(role => needed.has(role)))
}

pub fn card_count(cards: [Card]) -> Size { cards.sum(card => card.copies) }

expect DealRule { hand: 7 }.attempts() == [Attempt { dealt: 7, kept: 7 }]
expect DealRule { hand: 7, redraws: 2 }.attempts().map(attempt => attempt.dealt) == [7, 7, 7]

expect DealRule { hand: 6, redraws: 3, shrink: 2 }.attempts().map(attempt => attempt.dealt)
  == [6, 4, 2, 0]

expect DealRule { hand: 2, redraws: 1, putback: 2 }.attempts()
  == [Attempt { dealt: 2, kept: 2 }, Attempt { dealt: 2, kept: 0 }]
