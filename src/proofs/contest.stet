// Why a chain that ousts the winner over one of the user's chains is a winner over it too.
part of contest

// A fair frontier stays so when it's offered a chain that has been measured in full.
proof fn stays_fair(
  before: Frontier,
  offered: Leader,
  after: Frontier,
  settings: Settings,
  source: Samples,
) {
  require is_fair(before.leaders, settings, source), is_measured(offered, settings.prices, source)
  require after.follows(before, offered)
  claim is_fair(after.leaders, settings, source)

  prove every at in 0..settings.given.size { is_answered(after.leaders, at, settings, source) } by {
    answer_stays(before, offered, after, at, settings, source)
  }
}

// Leaders stay fair if they're only replaced by better chains of their own costs.
pub proof fn better_leaders_stay_fair(
  before: [Leader],
  after: [Leader],
  settings: Settings,
  source: Samples,
) {
  require is_fair(before, settings, source), are_measured(after, settings.prices, source)
  require every leader in before {
    any kept in after {
      kept.cost == leader.cost
        and (kept.mixer == leader.mixer or kept.estimate.excess < leader.estimate.excess)
    }
  }

  claim is_fair(after, settings, source)

  prove every at in 0..settings.given.size { is_answered(after, at, settings, source) } by {
    prove every leader in before {
      every kept in after {
        if answers(leader, at, settings, source) and frontier.ousts(kept, leader) {
          answers(kept, at, settings, source)
        }
      }
    } by {
      successor_answers(leader, kept, at, settings, source)
    }
  }
}

proof fn answer_stays(
  before: Frontier,
  offered: Leader,
  after: Frontier,
  at: Int,
  settings: Settings,
  source: Samples,
) {
  require is_measured(offered, settings.prices, source), after.follows(before, offered)
  require every leader in before.leaders { is_measured(leader, settings.prices, source) }
  require is_answered(before.leaders, at, settings, source)
  claim is_answered(after.leaders, at, settings, source)

  prove every leader in before.leaders {
    if answers(leader, at, settings, source) and frontier.ousts(offered, leader) {
      answers(offered, at, settings, source)
    }
  } by {
    successor_answers(leader, offered, at, settings, source)
  }
}

proof fn successor_answers(
  leader: Leader,
  successor: Leader,
  at: Int,
  settings: Settings,
  source: Samples,
) {
  require is_measured(leader, settings.prices, source),
    is_measured(successor, settings.prices, source)
  claim if answers(leader, at, settings, source) and frontier.ousts(successor, leader) {
    answers(successor, at, settings, source)
  }
}

proof fn entrant_is_answered(
  before: Frontier,
  entrant: Leader,
  after: Frontier,
  at: Int,
  settings: Settings,
  source: Samples,
) {
  require 0 <= at < settings.given.size,
    entrant.mixer == settings.given[at],
    is_measured(entrant, settings.prices, source)
  require after.follows(before, entrant)
  require every leader in before.leaders {
    any i in 0..at { settings.given[i] == leader.mixer }
  }

  claim is_answered(after.leaders, at, settings, source)
}
