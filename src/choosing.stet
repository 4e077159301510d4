// Multiplies a census by all the ways to choose from some more cards, so that each of its hands may
// also have any of them. Dividing takes them out again. Both go one kind of card at a time.
import ./census { Census, Kind, Scope }
import ./deck { Card, Limit }
import ./hands { pile_of }
import ./lemmas/idle { Factor }
import ./lemmas/terms { agree, choices }
import ./lemmas/weights { is_scope_for }

// Returns `hands` times all the ways to choose from these cards.
pub fn times_choices(take hands: Census, cards: [Card], limits: [Limit], scope: Scope) -> Census {
  proved require is_scope_for(scope, limits)
  spec factor = Factor.of(cards, limits, scope)
  claim agree(result.terms(), factor.applied_to((old hands).terms()), scope)

  var chooser = Chooser.new(scope)
  chooser.times(hands, copies_by_kind(cards, limits), proof_only(factor), scope)
}

fn copies_by_kind(cards: [Card], limits: [Limit]) -> List<Int> {
  proved require limits.size <= deck.max_limits
  claim result.size == 1 << limits.size
  claim every kind, copies in result {
    copies == pile_of(cards).count(card => census.kind_under(card, limits) == kind)
  }

  var totals = List.filled(1 << limits.size, 0)
  for at, card in cards {
    invariant every kind, copies in totals {
      copies == pile_of(cards[..at]).count(other => census.kind_under(other, limits) == kind)
    }

    totals[census.kind_of(card, limits)] += card.copies
  }

  totals
}

// Caches Census.binomial, for a caller that has many products to find.
pub type Chooser { pub readonly scope: Scope, binomials: Map<(Kind, Int), Census> = Map() }
  claim every key, cached in @binomials {
    agree(cached.terms(), choices(key.0, key.1, @scope.size_bound), @scope)
  }

pub fn Chooser.new(scope: Scope) -> Chooser { Chooser { scope } }

// Multiplies by the ways to choose from `copies[kind]` cards of each kind, or divides if those
// numbers are negative.
pub fn Chooser.times(
  edit self,
  take hands: Census,
  copies: [Int],
  factor: ProofOnly<Factor>,
  scope: Scope,
) -> Census {
  proved require scope.is_cut_from(@scope)
  proved require factor.count == @scope.size_bound and is_scope_for(@scope, factor.limits)
  proved require copies.size == 1 << factor.limits.size
  proved require every kind, n in copies { n == factor.sign * factor.copies(kind) }
  spec given = (old hands).terms()
  claim agree(result.terms(), factor.applied_to(given), scope)
  claim @scope == old @scope

  var product = hands
  for kind, n in copies {
    invariant @scope == old @scope and agree(product.terms(), factor.times(given, kind), scope)

    if n != 0 {
      edit ways = @binomial(Kind(kind), n)
      proof factor.step_agrees(given, kind, ways.terms(), product.terms(), scope)
      product = ways.times(product, scope)
    } else {
      proof factor.absent_kind_changes_nothing(given, kind)
    }
  }

  product
}

fn Chooser.binomial(edit self, kind: Kind, n: Int) -> edit Census {
  scope = @scope
  @binomials.get_or_insert_by((kind, n), () => Census.binomial(kind, n, scope))
}
