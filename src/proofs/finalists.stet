// Why comparing chains one at a time finds the winner at each cost.
part of finalists

spec fn includes(best: [Leader], wanted: Leader) -> Bool {
  any leader in best { identical(leader, wanted) }
}

// Says whether this can be what's left when an entrant has only met the leader of its own cost.
spec fn follows(after: [Leader], before: [Leader], entrant: Leader) -> Bool {
  is_matched = any leader in before {
    leader.cost == entrant.cost and leader.estimate.excess <= entrant.estimate.excess
  }

  if is_matched { return identical(after, before) }
  includes(after, entrant)
    and (every leader in before { leader.cost == entrant.cost or includes(after, leader) })
    and every leader in after {
      identical(leader, entrant) or (leader.cost != entrant.cost and includes(before, leader))
    }
}

spec fn wins_among_first(
  count: Int,
  winner: Chain,
  mixers: [Chain],
  prices: Costs,
  source: Samples,
) -> Bool {
  opaque

  any at, mixer in mixers {
    at < count
      and mixer == winner
      and every other_at in 0..count { holds_off(at, other_at, mixers, prices, source) }
  }
}

proof fn entrant_meets_its_cost(
  before: [Leader],
  entrant: Leader,
  after: [Leader],
  earlier: [Leader],
  at: Int,
  mixers: [Chain],
  prices: Costs,
  source: Samples,
) {
  require 0 <= at < mixers.size, entrant.mixer == mixers[at], is_measured(entrant, prices, source)
  require rise_in_cost(before),
    are_measured(before, prices, source),
    follows(after, before, entrant)
  require every done in 0..at { matches(before, mixers[done], prices, source) }
  require every kept in before {
    has(earlier, kept.mixer) or wins_among_first(at, kept.mixer, mixers, prices, source)
  }

  claim every kept in after {
    has(earlier, kept.mixer) or wins_among_first(at + 1, kept.mixer, mixers, prices, source)
  } by {
    // A newcomer is the entrant. It has beaten the leader that matched all earlier ones of its
    // cost.
    if not includes(before, kept) {
      prove every other_at in 0..at + 1 { holds_off(at, other_at, mixers, prices, source) }
      prove wins_among_first(at + 1, kept.mixer, mixers, prices, source)
    }
  }
}
