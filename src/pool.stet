// Pools the winners of several tries, and keeps the best at each cost.
//
// A race can stop early, on an estimate that's lucky, so a winner is measured on all of the
// search's samples before it meets another try's. Only the final scores compare different costs.
import ./chain { Chain }
import ./contest
import ./estimates
import ./frontier { Frontier }
import ./leaders { Leader, are_affordable, measure_in_full }
import ./samples { Samples }
import ./settings { Settings }

spec fn excess_of(leader: Leader, source: Samples) -> F64 {
  estimates.true_estimate(leader.mixer, source).excess
}

// For each of a try's winners, the pool has a chain of its cost that does as well on these samples.
pub spec fn matches(pooled: [Leader], tried: [Leader], source: Samples) -> Bool {
  every winner in tried { is_matched(winner, pooled, source) }
}

spec fn is_matched(winner: Leader, pooled: [Leader], source: Samples) -> Bool {
  any kept in pooled {
    kept.cost == winner.cost and excess_of(kept, source) <= excess_of(winner, source)
  }
}

// Each of the earlier winners is still in the pool, unless a chain of its cost does better.
pub spec fn keeps(pooled: [Leader], earlier: [Leader], source: Samples) -> Bool {
  every winner in earlier {
    any kept in pooled {
      kept.cost == winner.cost
        and (kept.mixer == winner.mixer or excess_of(kept, source) < excess_of(winner, source))
    }
  }
}

pub spec fn has(best: [Leader], mixer: Chain) -> Bool {
  any leader in best { leader.mixer == mixer }
}

// Returns a pool of the first try's winners.
pub fn open(first: Frontier, settings: Settings, source: Samples) -> Frontier {
  proved require are_affordable(first.leaders, settings)
  proved require if settings.kind() is not :search_alone {
    contest.is_fair(first.leaders, settings, source)
  }

  claim contest.is_fair(result.leaders, settings, source)
    and are_affordable(result.leaders, settings)
  claim matches(result.leaders, first.leaders, source)
  claim every kept in result.leaders { has(first.leaders, kept.mixer) }

  // With chains of the user's, every leader has been measured in full already.
  if settings.kind() is not :search_alone { return first }

  cheapest = measure_in_full([first.leaders[0].mixer], [], settings.prices, source)
  var pooled = Frontier.of(cheapest[0])
  add(edit pooled, first, settings, source)
  pooled
}

// Adds a later try's winners. Those that are there already win any tie.
pub fn add(edit pooled: Frontier, later: Frontier, settings: Settings, source: Samples) {
  proved require contest.is_fair(pooled.leaders, settings, source)
    and are_affordable(pooled.leaders, settings)
  proved require are_affordable(later.leaders, settings)
  claim contest.is_fair(pooled.leaders, settings, source)
    and are_affordable(pooled.leaders, settings)
  claim keeps(pooled.leaders, old pooled.leaders, source)
    and matches(pooled.leaders, later.leaders, source)
  claim every kept in pooled.leaders {
    has(old pooled.leaders, kept.mixer) or has(later.leaders, kept.mixer)
  }

  entrants = measure_in_full(later.chains(), pooled.leaders, settings.prices, source)
  for at, entrant in entrants {
    invariant contest.is_fair(pooled.leaders, settings, source)
      and are_affordable(pooled.leaders, settings)
    invariant keeps(pooled.leaders, old pooled.leaders, source)
    invariant every done in 0..at { is_matched(later.leaders[done], pooled.leaders, source) }
    invariant every kept in pooled.leaders {
      has(old pooled.leaders, kept.mixer) or has(later.leaders, kept.mixer)
    }

    spec before = pooled
    pooled.offer_at_cost(entrant)
    proof contest.stays_fair(before, entrant, pooled, settings, source)
  }
}
