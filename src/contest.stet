// Keeps the frontier of a try that starts from the user's chains.
//
// Those mustn't lose to a race's lucky estimate. So here no chain leads until it has been measured
// on all of the search's samples.
part proofs/contest

import ./chain { Chain }
import ./estimates
import ./frontier { Frontier }
import ./leaders { Leader, are_affordable, are_measured, is_measured, measure_in_full }
import ./samples { Samples }
import ./settings { Settings }

// Each of the user's chains leads, or has lost to one that does, on all of these samples.
pub spec fn is_fair(best: [Leader], settings: Settings, source: Samples) -> Bool {
  are_measured(best, settings.prices, source)
    and every at in 0..settings.given.size { is_answered(best, at, settings, source) }
}

spec fn is_answered(best: [Leader], at: Int, settings: Settings, source: Samples) -> Bool {
  any leader in best { answers(leader, at, settings, source) }
}

// Says whether a leader is the user's chain at this position, or one that it may give way to.
spec fn answers(leader: Leader, at: Int, settings: Settings, source: Samples) -> Bool {
  mine = settings.given.get(at) else return false
  my_cost = settings.prices.of_chain(mine)
  my_excess = estimates.true_estimate(mine, source).excess
  wins_a_tie = leader.cost < my_cost or any i in 0..=at { settings.given[i] == leader.mixer }
  leader.cost <= my_cost
    and (leader.estimate.excess < my_excess
      or (leader.estimate.excess == my_excess and wins_a_tie)
      or leader.is_unbeatable())
}

// Returns the frontier of the user's chains alone, which are offered in the order given.
pub fn open(settings: Settings, source: Samples) -> Frontier {
  require not settings.given.is_empty()
  claim is_fair(result.leaders, settings, source) and are_affordable(result.leaders, settings)
  claim every leader in result.leaders { settings.given.has(leader.mixer) }

  entrants = measure_in_full(settings.given, [], settings.prices, source)
  var best = Frontier.of(entrants[0])
  for at in 1..entrants.size {
    // Only earlier chains lead, which is why the first wins a tie.
    invariant every leader in best.leaders {
      is_measured(leader, settings.prices, source)
        and any i in 0..at { settings.given[i] == leader.mixer }
    }

    invariant every done in 0..at { is_answered(best.leaders, done, settings, source) }

    spec before = best
    best.offer(entrants[at])
    prove every done in 0..at { is_answered(best.leaders, done, settings, source) } by {
      answer_stays(before, entrants[at], best, done, settings, source)
    }

    proof entrant_is_answered(before, entrants[at], best, at, settings, source)
  }

  best
}

// Measures the chains in full, and offers them in order.
pub fn admit(edit best: Frontier, mixers: [Chain], settings: Settings, source: Samples) {
  proved require is_fair(best.leaders, settings, source) and are_affordable(best.leaders, settings)
  proved require every mixer in mixers { settings.prices.of_chain(mixer) <= settings.budget }
  claim is_fair(best.leaders, settings, source) and are_affordable(best.leaders, settings)
  claim every leader in best.leaders { (old best).has(leader) or mixers.has(leader.mixer) }

  for entrant in measure_in_full(mixers, best.leaders, settings.prices, source) {
    spec before = best
    best.offer(entrant)
    proof stays_fair(before, entrant, best, settings, source)
  }
}
