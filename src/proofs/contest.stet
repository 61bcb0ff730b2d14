// Why a chain that ousts the winner over one of the user's chains is a winner over it too, and
// why comparing chains one at a time finds the winner at each cost.
part of contest

proof fn answer_stays(
  before: Frontier,
  offered: Leader,
  after: Frontier,
  at: Int,
  settings: Settings,
  source: Samples,
) {
  require is_measured(offered, settings.prices, source), after.follows(before, offered)
  require every leader in before.leaders { is_measured(leader, settings.prices, source) }
  require is_answered(before.leaders, at, settings, source)
  claim is_answered(after.leaders, at, settings, source)

  prove every leader in before.leaders {
    if answers(leader, at, settings, source) and frontier.ousts(offered, leader) {
      answers(offered, at, settings, source)
    }
  } by {
    successor_answers(leader, offered, at, settings, source)
  }
}

proof fn successor_answers(
  leader: Leader,
  successor: Leader,
  at: Int,
  settings: Settings,
  source: Samples,
) {
  require is_measured(leader, settings.prices, source),
    is_measured(successor, settings.prices, source)
  claim if answers(leader, at, settings, source) and frontier.ousts(successor, leader) {
    answers(successor, at, settings, source)
  }
}

proof fn entrant_is_answered(
  before: Frontier,
  entrant: Leader,
  after: Frontier,
  at: Int,
  settings: Settings,
  source: Samples,
) {
  require 0 <= at < settings.given.size,
    entrant.mixer == settings.given[at],
    is_measured(entrant, settings.prices, source)
  require after.follows(before, entrant)
  require every leader in before.leaders {
    any i in 0..at { settings.given[i] == leader.mixer }
  }

  claim is_answered(after.leaders, at, settings, source)
}

// There's a leader at each cost that the user's first chains have, and it holds off all of those.
spec fn has_winners_of_first(
  count: Int,
  best: Frontier,
  settings: Settings,
  source: Samples,
) -> Bool {
  (every leader in best.leaders { wins_among_first(count, leader, settings, source) })
    and every at, mine in settings.given {
      if at < count {
        any leader in best.leaders { leader.cost == settings.prices.of_chain(mine) }
      }
    }
}

spec fn wins_among_first(count: Int, leader: Leader, settings: Settings, source: Samples) -> Bool {
  opaque

  any at, mine in settings.given {
    at < count
      and mine == leader.mixer
      and every other_at in 0..count { holds_off(at, other_at, settings, source) }
  }
}

proof fn entrant_meets_its_cost(
  before: Frontier,
  entrant: Leader,
  after: Frontier,
  at: Int,
  settings: Settings,
  source: Samples,
) {
  require 0 <= at < settings.given.size,
    entrant.mixer == settings.given[at],
    is_measured(entrant, settings.prices, source)
  require every leader in before.leaders { is_measured(leader, settings.prices, source) }
  require has_winners_of_first(at, before, settings, source)
  require after.follows_at_cost(before, entrant)
  claim has_winners_of_first(at + 1, after, settings, source)

  prove every leader in after.leaders { wins_among_first(at + 1, leader, settings, source) } by {
    if before.has(leader) {
      prove is_measured(leader, settings.prices, source)
        and wins_among_first(at, leader, settings, source)
      prove if leader.cost == entrant.cost { leader.estimate.excess <= entrant.estimate.excess }
      prove every i, mine in settings.given {
        if i < at and mine == leader.mixer { holds_off(i, at, settings, source) }
      }

      prove wins_among_first(at + 1, leader, settings, source)
    } else {
      prove identical(leader, entrant)
      prove every rival in before.leaders {
        if rival.cost == entrant.cost { entrant.estimate.excess < rival.estimate.excess }
      }

      prove every other_at in 0..at + 1 { holds_off(at, other_at, settings, source) }
      prove wins_among_first(at + 1, leader, settings, source)
    }
  }
}

proof fn winners_of_all(best: Frontier, settings: Settings, source: Samples) {
  require every leader in best.leaders { is_measured(leader, settings.prices, source) }
  require has_winners_of_first(settings.given.size, best, settings, source)
  claim has_just_winners(best.leaders, settings, source)
}
