// Keeps the frontier of a search that the user has given chains to.
//
// A race can stop early, on an estimate that's lucky, and the user's chains mustn't lose to that.
// So here no chain leads until it has been measured on all of the search's samples.
part proofs/contest

import ./chain { Chain }
import ./estimates
import ./frontier { Frontier }
import ./leaders { Leader, are_affordable, are_measured, is_measured, measure_in_full }
import ./samples { Samples }
import ./settings { Settings }

// Each of the user's chains leads, or has lost to one that does, on all of these samples.
pub spec fn is_fair(best: [Leader], settings: Settings, source: Samples) -> Bool {
  are_measured(best, settings.prices, source)
    and every at in 0..settings.given.size { is_answered(best, at, settings, source) }
}

spec fn is_answered(best: [Leader], at: Int, settings: Settings, source: Samples) -> Bool {
  any leader in best { answers(leader, at, settings, source) }
}

// Says whether a leader is the user's chain at this position, or one that it may give way to.
spec fn answers(leader: Leader, at: Int, settings: Settings, source: Samples) -> Bool {
  mine = settings.given.get(at) else return false
  my_cost = settings.prices.of_chain(mine)
  my_excess = estimates.true_estimate(mine, source).excess
  wins_a_tie = leader.cost < my_cost or any i in 0..=at { settings.given[i] == leader.mixer }
  leader.cost <= my_cost
    and (leader.estimate.excess < my_excess
      or (leader.estimate.excess == my_excess and wins_a_tie)
      or leader.is_unbeatable())
}

// Says whether the user's chain at this position does best of those of its cost on these samples.
pub spec fn wins_its_cost(at: Int, settings: Settings, source: Samples) -> Bool {
  every other_at in 0..settings.given.size { holds_off(at, other_at, settings, source) }
}

// Only a chain of the same cost is a rival, and the first wins a tie.
spec fn holds_off(at: Int, other_at: Int, settings: Settings, source: Samples) -> Bool {
  mine = settings.given.get(at) else return false
  other = settings.given.get(other_at) else return false
  my_excess = estimates.true_estimate(mine, source).excess
  other_excess = estimates.true_estimate(other, source).excess
  settings.prices.of_chain(mine) != settings.prices.of_chain(other)
    or my_excess < other_excess
    or (my_excess == other_excess and at <= other_at)
}

// The leaders are just those of the user's chains that win their costs.
pub spec fn has_just_winners(best: [Leader], settings: Settings, source: Samples) -> Bool {
  (every leader in best {
    any at, mine in settings.given { mine == leader.mixer and wins_its_cost(at, settings, source) }
  })
    and every at, mine in settings.given {
      if wins_its_cost(at, settings, source) {
        any leader in best { leader.mixer == mine }
      }
    }
}

// Returns the frontier of the user's chains alone. With no rounds to come, each only meets those of
// its own cost, as the winners of tries do, and the final scores compare different costs.
pub fn open(settings: Settings, source: Samples) -> Frontier {
  require not settings.given.is_empty()
  claim is_fair(result.leaders, settings, source) and are_affordable(result.leaders, settings)
  claim every leader in result.leaders { settings.given.has(leader.mixer) }
  claim if settings.kind() is :score_given { has_just_winners(result.leaders, settings, source) }

  entrants = measure_in_full(settings.given, [], settings.prices, source)
  var best = Frontier.of(entrants[0])
  for at in 1..entrants.size {
    invariant every leader in best.leaders {
      is_measured(leader, settings.prices, source)
        and any i in 0..at { settings.given[i] == leader.mixer }
    }

    invariant every done in 0..at { is_answered(best.leaders, done, settings, source) }
    invariant if settings.kind() is :score_given {
      has_winners_of_first(at, best, settings, source)
    }

    spec before = best
    if settings.kind() is :score_given {
      best.offer_at_cost(entrants[at])
    } else {
      best.offer(entrants[at])
    }

    prove every done in 0..at { is_answered(best.leaders, done, settings, source) } by {
      answer_stays(before, entrants[at], best, done, settings, source)
    }

    proof entrant_is_answered(before, entrants[at], best, at, settings, source)
    prove if settings.kind() is :score_given {
      has_winners_of_first(at + 1, best, settings, source)
    } by {
      entrant_meets_its_cost(before, entrants[at], best, at, settings, source)
    }
  }

  prove if settings.kind() is :score_given { has_just_winners(best.leaders, settings, source) } by {
    winners_of_all(best, settings, source)
  }

  best
}

// Measures the chains in full, and offers them in order.
pub fn admit(edit best: Frontier, mixers: [Chain], settings: Settings, source: Samples) {
  proved require is_fair(best.leaders, settings, source) and are_affordable(best.leaders, settings)
  proved require every mixer in mixers { settings.prices.of_chain(mixer) <= settings.budget }
  claim is_fair(best.leaders, settings, source) and are_affordable(best.leaders, settings)

  for entrant in measure_in_full(mixers, best.leaders, settings.prices, source) {
    invariant is_fair(best.leaders, settings, source) and are_affordable(best.leaders, settings)

    spec before = best
    best.offer(entrant)
    proof stays_fair(before, entrant, best, settings, source)
  }
}

// A fair frontier stays so when it's offered a chain that has been measured in full.
pub proof fn stays_fair(
  before: Frontier,
  offered: Leader,
  after: Frontier,
  settings: Settings,
  source: Samples,
) {
  require is_fair(before.leaders, settings, source), is_measured(offered, settings.prices, source)
  require after.follows(before, offered)
  claim is_fair(after.leaders, settings, source)

  prove every at in 0..settings.given.size { is_answered(after.leaders, at, settings, source) } by {
    answer_stays(before, offered, after, at, settings, source)
  }
}
