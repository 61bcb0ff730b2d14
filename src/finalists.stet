// Keeps the best chain at each cost, on all of the search's samples.
//
// This is how the winners of several tries are chosen among, and the user's chains if there are no
// rounds. A chain only meets those of its own cost, so unlike a frontier's leaders, a costlier
// finalist may have more bias. Only the final scores compare different costs.
part proofs/finalists

import ./chain { Chain }
import ./costs { Costs }
import ./estimates
import ./leaders { Leader, are_measured, is_measured, measure_in_full, rise_in_cost }
import ./samples { Samples }

pub type Finalists {
  pub readonly prices: Costs,
  pub readonly source: Samples,
  pub readonly leaders: List<Leader>,
}
  claim rise_in_cost(@leaders) and are_measured(@leaders, @prices, @source)
  claim every method { @prices == old @prices and @source == old @source }

pub fn Finalists.new(prices: Costs, source: Samples) -> Finalists {
  Finalists { prices, source, leaders: [] }
}

// Measures each chain in full, unless it's among the `known`, and keeps it if it's the best of its
// cost. The one that entered first wins a tie.
pub fn Finalists.enter(edit self, mixers: [Chain], known: [Leader]) {
  proved require are_measured(known, @prices, @source)
  claim keeps(@leaders, old @leaders, @source)
  claim every mixer in mixers { matches(@leaders, mixer, @prices, @source) }
  claim every kept in @leaders {
    has(old @leaders, kept.mixer) or wins_among(kept.mixer, mixers, @prices, @source)
  }

  entrants = measure_in_full(mixers, @leaders + known, @prices, @source)
  for at, entrant in entrants {
    invariant rise_in_cost(@leaders) and are_measured(@leaders, @prices, @source)
    invariant keeps(@leaders, old @leaders, @source)
    invariant every done in 0..at { matches(@leaders, mixers[done], @prices, @source) }
    invariant every kept in @leaders {
      has(old @leaders, kept.mixer) or wins_among_first(at, kept.mixer, mixers, @prices, @source)
    }

    spec before = @leaders
    keep_if_best(edit @leaders, entrant)
    proof entrant_meets_its_cost(
      before,
      entrant,
      @leaders,
      old @leaders,
      at,
      mixers,
      @prices,
      @source,
    )
  }
}

// Adds the entrant unless a leader of its own cost does as well. The other costs are left alone.
fn keep_if_best(edit best: List<Leader>, take entrant: Leader) {
  claim if rise_in_cost(old best) { rise_in_cost(best) }
  claim follows(best, old best, entrant)

  is_matched = best.any(leader => {
    leader.cost == entrant.cost and leader.estimate.excess <= entrant.estimate.excess
  })

  if is_matched { return }

  best.retain(leader => leader.cost != entrant.cost)
  best.insert(best.count(leader => leader.cost < entrant.cost), entrant)
}

pub spec fn has(best: [Leader], mixer: Chain) -> Bool {
  any leader in best { leader.mixer == mixer }
}

pub spec fn excess_of(mixer: Chain, source: Samples) -> F64 {
  estimates.true_estimate(mixer, source).excess
}

// Says whether there's a leader of this chain's cost that does as well on these samples.
pub spec fn matches(best: [Leader], mixer: Chain, prices: Costs, source: Samples) -> Bool {
  any kept in best {
    kept.cost == prices.of_chain(mixer)
      and excess_of(kept.mixer, source) <= excess_of(mixer, source)
  }
}

// Each of the earlier leaders is still there, unless a chain of its cost does better.
pub spec fn keeps(best: [Leader], earlier: [Leader], source: Samples) -> Bool {
  every winner in earlier {
    any kept in best {
      kept.cost == winner.cost
        and (kept.mixer == winner.mixer
          or excess_of(kept.mixer, source) < excess_of(winner.mixer, source))
    }
  }
}

// Says whether the chain at this position does best of those of its cost on these samples.
pub spec fn wins_its_cost(at: Int, mixers: [Chain], prices: Costs, source: Samples) -> Bool {
  every other_at in 0..mixers.size { holds_off(at, other_at, mixers, prices, source) }
}

// Only a chain of the same cost is a rival, and the first wins a tie.
spec fn holds_off(at: Int, other_at: Int, mixers: [Chain], prices: Costs, source: Samples) -> Bool {
  mine = mixers.get(at) else return false
  other = mixers.get(other_at) else return false
  prices.of_chain(mine) != prices.of_chain(other)
    or excess_of(mine, source) < excess_of(other, source)
    or (excess_of(mine, source) == excess_of(other, source) and at <= other_at)
}

pub spec fn wins_among(winner: Chain, mixers: [Chain], prices: Costs, source: Samples) -> Bool {
  any at, mixer in mixers {
    mixer == winner and wins_its_cost(at, mixers, prices, source)
  }
}

// The leaders are just those of the chains that win their costs.
pub spec fn are_winners_of(
  best: [Leader],
  mixers: [Chain],
  prices: Costs,
  source: Samples,
) -> Bool {
  (every leader in best { wins_among(leader.mixer, mixers, prices, source) })
    and every at, mixer in mixers {
      if wins_its_cost(at, mixers, prices, source) { has(best, mixer) }
    }
}
